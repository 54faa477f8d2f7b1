// One reviewer's stand-ins, in both directions.
part proofs/disguises

import addr { Addr, Endpoint }
import server/store
import ./address_lists { has_only_aliases, is_gap, is_list, split_addresses }
import ./addresses { share_leading_bits }
import ./aliases
import ./domains { Domains }
import ./internals
import ./keys { random_key }
import ./numbering { Numbering }
import ./pieces { Piece, is_path, join, spelling, split_path }

// The keys are private, so that no other module can send or log them.
pub type Disguise { address_key: addresses.Key, alias_key: aliases.Key }

pub Disguise is store.Row, Equal

pub fn Disguise.random() -> Disguise {
  Disguise { address_key: random_key(), alias_key: random_key() }
}

// A name has no stand-in until it has a number, since no lookup could find it.
pub data Unnumbered {}

pub fn Disguise.stand_in(self, pieces: [Piece], numbering: Numbering) -> Text {
  claim succeeds == are_numbered(pieces, numbering)
  claim if succeeds {
    @hides_all(pieces, numbering) and result == spelling(@hidden(pieces, numbering))
  }

  join(pieces.map(piece => @hide(piece, numbering) else fail Unnumbered {}))
}

fn Disguise.hide(self, piece: Piece, numbering: Numbering) -> Piece? {
  claim (result is not none) == is_numbered(piece, numbering)
  claim if result is some(hidden) { is_same_sort(piece, hidden) }

  match piece {
    :plain(_) => piece
    :address(address) => :address(addresses.stand_in(@address_key, address))
    :endpoint(Endpoint { address, port }) =>
      :endpoint(Endpoint { address: addresses.stand_in(@address_key, address), port })
    :name(name) => :name(try @alias(name, numbering))
    :internal(inner) => {
      hidden = try inner.replaced(
        name => @alias(name, numbering),
        address => addresses.stand_in(@address_key, address),
      )
      :name(hidden.spelled())
    }
  }
}

fn Disguise.alias(self, name: Str, numbering: Numbering) -> Text? {
  aliases.alias(@alias_key, try numbering.number(name))
}

// Takes the stand-in for a name, a path, an address or a list of addresses.
pub fn Disguise.original(
  self,
  stand_in: Str,
  numbering: Numbering,
  domains: Domains = Domains(),
) -> Text? {
  hidden = split_addresses(stand_in) else split_path(stand_in)

  // Until a domain is listed, no stand-in has aliases that are joined.
  if domains.is_empty() and hidden.any(piece => piece is :name(name) and is_joined(name)) {
    return none
  }

  @uncover_all(hidden, numbering)
}

fn Disguise.uncover_all(self, hidden: [Piece], numbering: Numbering) -> Text? {
  claim (result is not none) == every piece in hidden { @uncover(piece, numbering) is not none }
  claim if result is some(text) {
    text == spelling(hidden.map(piece => @uncover(piece, numbering) else piece))
  }

  var originals = List<Piece>()
  for piece in hidden { originals.push(try @uncover(piece, numbering)) }
  join(originals)
}

fn Disguise.uncover(self, piece: Piece, numbering: Numbering) -> Piece? {
  match piece {
    :plain(_) => piece
    :address(address) => :address(addresses.original(@address_key, address))
    :endpoint(Endpoint { address, port }) =>
      :endpoint(Endpoint { address: addresses.original(@address_key, address), port })
    :name(joined) if is_joined(joined) => :internal(
      try internals.parse(joined).replaced(
        alias => @name_behind(alias, numbering),
        address => addresses.original(@address_key, address),
      )
    )
    :name(alias) => :name(try @name_behind(alias, numbering))
    :internal(_) => none
  }
}

fn is_joined(stand_in: Str) -> Bool { stand_in.size > aliases.size }

fn Disguise.name_behind(self, alias: Str, numbering: Numbering) -> Text? {
  numbering.name(try aliases.number_behind(@alias_key, alias))
}

// ## The rules

pub spec fn are_numbered(pieces: [Piece], numbering: Numbering) -> Bool {
  every piece in pieces { is_numbered(piece, numbering) }
}

pub spec fn is_numbered(piece: Piece, numbering: Numbering) -> Bool {
  match piece {
    :name(name) => numbering.has(name)
    :internal(inner) => every name in inner.names() { numbering.has(name) }
    :plain(_) | :address(_) | :endpoint(_) => true
  }
}

spec fn Disguise.hides_all(self, pieces: [Piece], numbering: Numbering) -> Bool {
  every piece in pieces { @hide(piece, numbering) is not none }
}

// Each piece's stand-in, if it hides them all.
pub spec fn Disguise.hidden(self, pieces: [Piece], numbering: Numbering) -> [Piece] {
  pieces.map(piece => @hide(piece, numbering) else piece)
}

// A name is always sent as an alias, and a port or a plain piece is never changed.
spec fn is_same_sort(piece: Piece, hidden: Piece) -> Bool {
  match piece {
    :plain(_) => hidden == piece
    :name(_) => hidden is :name(alias) and aliases.is_alias(alias)
    :address(address) => hidden is :address(other) and (other is :v4(_)) == (address is :v4(_))
    :endpoint(endpoint) => hidden is :endpoint(other) and other.port == endpoint.port
    :internal(_) => hidden is :name(_)
  }
}

// Whatever a reviewer is given in place of a piece leads back to it, so no two pieces share one.
pub proof fn originals_are_found(disguise: Disguise, piece: Piece, numbering: Numbering) {
  claim if disguise.hide(piece, numbering) is some(hidden) {
    disguise.uncover(hidden, numbering) == piece
  }

  match piece {
    :plain(_) | :internal(_) => {}
    :address(address) | :endpoint(Endpoint { address, .. }) =>
      addresses.original_is_found(disguise.address_key, address)
    :name(name) => if numbering.number(name) is some(number) {
      aliases.number_is_found(disguise.alias_key, number)
    }
  }
}

// Looking up the text that's sent for an account or a path gives it back, so no two share one.
pub proof fn paths_are_found(disguise: Disguise, path: Str, numbering: Numbering) {
  claim if disguise.stand_in(split_path(path), numbering) returns sent {
    disguise.original(sent, numbering) == path
  }

  spec original = split_path(path)
  if disguise.stand_in(original, numbering) returns sent {
    spec hidden = disguise.hidden(original, numbering)
    hidden_path_is_a_path(disguise, original, numbering)
    pieces.paths_split_one_way(hidden, split_path(sent))
    address_lists.paths_are_not_misread(hidden, sent)
    pieces_are_uncovered(disguise, original, numbering)
  }
}

// So does looking up what's sent for an address or a list of them, whatever each has attached. The
// addresses come back in their standard spellings.
pub proof fn addresses_are_found(disguise: Disguise, list: List<Piece>, numbering: Numbering) {
  require is_list(list), are_numbered(list, numbering)
  claim disguise.stand_in(list, numbering) returns sent
    and disguise.original(sent, numbering) is some(found)
    and found == spelling(list)

  if disguise.stand_in(list, numbering) returns sent {
    spec hidden = disguise.hidden(list, numbering)
    same_sorts_make_a_list(list, hidden)
    prove has_only_aliases(hidden)
    prove split_addresses(sent) is some(found) and found == hidden
    pieces_are_uncovered(disguise, list, numbering)
  }
}

// A replaced path is inside another exactly when the original was.
pub proof fn ancestry_is_kept(
  disguise: Disguise,
  outer: Str,
  inner: Str,
  separator: Text,
  numbering: Numbering,
) {
  require separator == "/" or separator == `\`
  claim if disguise.stand_in(split_path(outer), numbering) returns sent_outer
      and disguise.stand_in(split_path(inner), numbering) returns sent_inner {
    sent_inner.bytes.starts_with(sent_outer + separator)
      == inner.bytes.starts_with(outer + separator)
  }

  spec a = split_path(outer)
  spec b = split_path(inner)
  if disguise.hides_all(a, numbering) and disguise.hides_all(b, numbering) {
    hidden_path_is_a_path(disguise, a, numbering)
    hidden_path_is_a_path(disguise, b, numbering)
    pieces.ancestry_goes_by_pieces(a, :plain(separator), b)
    pieces.ancestry_goes_by_pieces(
      disguise.hidden(a, numbering),
      :plain(separator),
      disguise.hidden(b, numbering),
    )
    hiding_keeps_prefixes(disguise, a + [:plain(separator)], b, numbering)
  }
}

// Wherever two addresses are found, with a port or without, their stand-ins share exactly as many
// leading bits as they did.
pub proof fn networks_are_kept(
  disguise: Disguise,
  a: Piece,
  b: Piece,
  count: Size,
  numbering: Numbering,
) {
  claim if address_in(a) is some(x) and address_in(b) is some(y) {
    address_in(disguise.hide(a, numbering)) is some(hidden_x)
      and address_in(disguise.hide(b, numbering)) is some(hidden_y)
      and share_leading_bits(hidden_x, hidden_y, count) == share_leading_bits(x, y, count)
  }

  if address_in(a) is some(x) and address_in(b) is some(y) {
    addresses.prefixes_are_kept(disguise.address_key, x, y, count)
  }
}

spec fn address_in(piece: Piece?) -> Addr? {
  match piece {
    some(:address(address) | :endpoint(Endpoint { address, .. })) => address
    else => none
  }
}

// Whatever names are added later, what had a stand-in has the same one.
pub proof fn stand_ins_are_kept(
  disguise: Disguise,
  originals: [Piece],
  before: Numbering,
  after: Numbering,
) {
  require after.keeps_entries_of(before)
  claim if disguise.stand_in(originals, before) returns sent {
    disguise.stand_in(originals, after) == sent
  }

  prove every piece in originals {
    if piece is :name(name) and before.has(name) { after.has(name) }
  }

  if disguise.stand_in(originals, before) returns _
      and disguise.stand_in(originals, after) returns _ {
    prove every piece in originals {
      disguise.hide(piece, before) is some(hidden) and disguise.hide(piece, after) == hidden
    } by {
      if piece is :name(name) { numbering.numbers_are_kept(before, after, name) }
    }
  }
}
