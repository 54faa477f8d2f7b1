// The names that the broker has met. It learns them from every declared field, whatever the
// policies say.
import server/store
import ./address_lists { is_list, split_addresses }
import ./free_text { split_text }
import ./disguises { are_numbered, is_numbered }
import ./domains { Domains }
import ./known { Known, max_exact_size }
import ./numbering { Numbering }
import ./pieces { Piece, is_path, spelling, split_path }
import ./policies { Config, Kind }
import ./records { Field, Record }

pub type Names {
  pub readonly numbering: Numbering = Numbering(),
  known: Known = Known(),
  pub readonly domains: Domains = Domains(),
}

pub Names is store.Tables

pub fn Names.new() -> Names { Names {} }

pub fn Names.size(self) -> Int { @numbering.size() + @known.size() }

pub fn Names.split(self, kind: Kind, value: Str, config: Config) -> List<Piece> {
  claim result == @domains.split_names(@find(kind, value, config))

  @domains.split_names(@find(kind, value, config))
}

// An internal host or email address is still one name here.
fn Names.find(self, kind: Kind, value: Str, config: Config) -> List<Piece> {
  spec address = if kind is :address { split_addresses(value) } else { none }

  // Outside free text, nothing stays but punctuation, a port and a prefix length.
  claim if address is some(pieces) { result == pieces and is_list(result) }
  claim if kind is not :text and address is none { is_path(result) and spelling(result) == value }
  claim if kind is :text {
    result == split_text(value, @known, config.ordinary_words, @domains)
  }

  match kind {
    // An account such as "corp/alice" is split too, so that a text has one stand-in as either kind.
    :account | :path => split_path(value)

    // What isn't an address may be a host's name.
    :address => split_addresses(value) else split_path(value)
    :text => split_text(value, @known, config.ordinary_words, @domains)
  }
}

// The text comes last, since it may mention a name that's in a later field of the same record.
pub fn Names.learn(edit self, record: Record, config: Config) {
  claim @can_replace_all(record, config)
  claim @numbering.grew_from(old @numbering)

  for done, field in record.fields {
    invariant every earlier in record.fields[..done] {
      is_text(earlier, config) or @can_replace(earlier, config)
    }

    if not is_text(field, config) { @learn_field(field, config) }
  }

  for done, field in record.fields {
    invariant every i, other in record.fields {
      (i >= done and is_text(other, config)) or @can_replace(other, config)
    }

    if is_text(field, config) { @learn_field(field, config) }
  }
}

fn is_text(field: Field, config: Config) -> Bool { config.fields.get(field.name) is some(:text) }

fn Names.learn_field(edit self, field: Field, config: Config) {
  claim @can_replace(field, config)
  claim @numbering.grew_from(old @numbering)
  claim if is_text(field, config) { identical(@known, old @known) }

  kind = config.fields.get(field.name) else return
  texts = field.value.texts()
  for done, value in texts {
    invariant @numbering.grew_from(old @numbering)
    invariant if kind is :text { identical(@known, old @known) }
    invariant every text in texts[..done] { @can_replace_text(kind, text, config) }

    pieces = @find(kind, value, config)
    add_numbers(edit @numbering, @domains.split_names(pieces))

    // What only a text has needs a number, but isn't searched for in other texts. Otherwise anyone
    // who asked a web server for /not/found would have those words hidden for good.
    if kind is not :text { add_known(edit @known, pieces, @domains) }
  }
}

pub fn Names.declare(edit self, name: Str) {
  claim @numbering.grew_from(old @numbering)

  pieces = split_path(name)
  add_numbers(edit @numbering, @domains.split_names(pieces))
  add_known(edit @known, pieces, @domains)
}

const listed_per_change = 256 << 10

// Lists some domains, which takes a call for each batch of the names that have numbers. It returns
// the number to go on from, or none once they're listed. Until then no stand-in changes.
pub fn Names.list(edit self, domains: [Text], start: u32) -> u32? {
  claim @domains.grew_from(old @domains)

  wider = @domains.with_more(domains)
  (names, next) = @numbering.names_from(start, listed_per_change)
  for name in names {
    if not wider.is_internal(name) or @domains.is_internal(name) { continue }
    @domains.keep(name)
    if @known.has(name) { add_known(edit @known, [:name(name)], wider) }
  }

  if next is none { @domains.list(domains) }
  next
}

pub fn Names.add_missing_spellings(edit self) {
  @known.add_missing_spellings(@numbering.names_longer_than(max_exact_size))
}

fn add_numbers(edit numbering: Numbering, pieces: [Piece]) {
  claim are_numbered(pieces, numbering) and numbering.grew_from(old numbering)

  for done, piece in pieces {
    invariant are_numbered(pieces[..done], numbering) and numbering.grew_from(old numbering)

    number_piece(edit numbering, piece)
  }
}

fn number_piece(edit numbering: Numbering, piece: Piece) {
  claim is_numbered(piece, numbering) and numbering.grew_from(old numbering)
  claim every other: Piece {
    if is_numbered(other, old numbering) { is_numbered(other, numbering) }
  }

  if piece is :name(name) { numbering.add(name) }
  if piece is :internal(inner) {
    add_each(edit numbering, inner.user_names())
    add_each(edit numbering, inner.host)
  }
}

fn add_each(edit numbering: Numbering, names: [Text]) {
  claim (every name in names { numbering.has(name) }) and numbering.grew_from(old numbering)

  for done, name in names {
    invariant (every earlier in names[..done] { numbering.has(earlier) })
      and numbering.grew_from(old numbering)

    numbering.add(name)
  }
}

fn add_known(edit known: Known, pieces: [Piece], domains: Domains) {
  for piece in pieces {
    :name(whole) = piece else continue
    for name in domains.names_to_know(whole) { known.add(name) }
  }
}

// ## The rules

// Every name that the field has to hide has a number.
pub spec fn Names.can_replace(self, field: Field, config: Config) -> Bool {
  kind = config.fields.get(field.name) else return true
  every scalar in field.value.scalars() {
    if scalar is :text(text) | :number(text) { @can_replace_text(kind, text, config) }
  }
}

spec fn Names.can_replace_text(self, kind: Kind, text: Str, config: Config) -> Bool {
  if @split(kind, text, config) returns pieces { are_numbered(pieces, @numbering) }
}

pub spec fn Names.can_replace_all(self, record: Record, config: Config) -> Bool {
  every field in record.fields { @can_replace(field, config) }
}
