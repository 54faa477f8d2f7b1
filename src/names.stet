// The names that the broker has met. It learns them from every declared field, whatever the
// policies say.
import server/store
import ./free_text { split_text }
import ./known { Known }
import ./numbering { Numbering }
import ./pieces { Piece, is_address, is_path, spelling, split_address, split_path }
import ./policies { Config, Kind }
import ./records { Record }

pub type Names { pub readonly numbering: Numbering = Numbering(), known: Known = Known() }

pub Names is store.Tables

pub fn Names.new() -> Names { Names {} }

pub fn Names.split(self, kind: Kind, value: Str, config: Config) -> List<Piece> {
  spec address = if kind is :address { split_address(value) } else { none }

  // Outside free text, nothing stays but separators, dots, a port and a prefix length.
  claim if address is some(pieces) { result == pieces and is_address(result) }
  claim if kind is not :text and address is none { is_path(result) and spelling(result) == value }
  claim if kind is :text { result == split_text(value, @known, config.ordinary_words) }

  match kind {
    // An account such as "corp/alice" is split too, so that a text has one stand-in as either kind.
    :account | :path => split_path(value)

    // What isn't an address may be a host's name.
    :address => split_address(value) else split_path(value)
    :text => split_text(value, @known, config.ordinary_words)
  }
}

// The text comes last, since it may mention a name that's in a later field of the same record.
pub fn Names.learn(edit self, record: Record, config: Config) {
  var texts = List<Text>()
  for field in record.fields {
    kind = config.fields.get(field.name) else continue
    for value in field.value.texts() {
      if kind is :text { texts.push(value) } else { @add_known(@split(kind, value, config)) }
    }
  }

  // What only a text has needs a number, but isn't searched for in other texts. Otherwise anyone
  // who asked a web server for /not/found would have those words hidden for good.
  for text in texts {
    for piece in @split(:text, text, config) {
      if piece is :name(name) { @numbering.add(name) }
    }
  }
}

pub fn Names.declare(edit self, name: Str) { @add_known(split_path(name)) }

fn Names.add_known(edit self, pieces: [Piece]) {
  for piece in pieces {
    :name(name) = piece else continue
    @numbering.add(name)
    @known.add(name)
  }
}
