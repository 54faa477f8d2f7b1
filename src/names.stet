// The names that the broker has met. It learns them from every declared field, whatever the
// policies say.
import server/store
import ./numbering { Numbering }
import ./pieces { Piece, split_address, split_path }
import ./policies { Config, Kind }
import ./records { Record }

pub type Names { pub readonly numbering: Numbering = Numbering() }

pub Names is store.Tables

pub fn Names.new() -> Names { Names {} }

pub fn split(kind: Kind, value: Str) -> List<Piece> {
  match kind {
    // An account such as "corp/alice" is split too, so that a text has one stand-in as either kind.
    :account | :path => split_path(value)

    // What isn't an address may be a host's name.
    :address => split_address(value) else split_path(value)
  }
}

pub fn Names.learn(edit self, record: Record, config: Config) {
  for field in record.fields {
    kind = config.fields.get(field.name) else continue
    for value in field.value.texts() {
      for piece in split(kind, value) {
        if piece is :name(name) { @numbering.add(name) }
      }
    }
  }
}
