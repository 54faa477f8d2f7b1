// One reviewer's stand-ins, in both directions.
part proofs/disguises

import addr { Addr, Endpoint }
import server/store
import ./address_lists { has_only_stand_ins, is_gap, is_list, split_addresses }
import ./addresses { Cipher, is_loopback, share_leading_bits }
import ./aliases
import ./domains { Domains, are_split_as, differ_only_in_case, splitting_keeps_spelling }
import ./internals { Internal }
import ./keys { Key, random_key }
import ./numbering { Numbering }
import ./pieces { Piece, is_path, join, spelling, split_path }

// The keys are private, so that no other module can send or log them.
pub type Disguise {
  address_key: Key,
  alias_key: Key,
  // An earlier release's keys don't, since they may have sent a loopback address for some other.
  keeps_loopback: Bool = false,
}

pub Disguise is store.Row, Equal

pub fn Disguise.random() -> Disguise {
  claim result.keeps_loopback

  Disguise { address_key: random_key(), alias_key: random_key(), keeps_loopback: true }
}

fn Disguise.cipher(self) -> Cipher {
  Cipher { key: @address_key, keeps_loopback: @keeps_loopback }
}

// A name has no stand-in until it has a number, since no lookup could find it.
pub data Unnumbered {}

pub fn Disguise.stand_in(self, pieces: [Piece], numbering: Numbering) -> Text {
  claim succeeds == are_numbered(pieces, numbering)
  claim if succeeds {
    @hides_all(pieces, numbering) and result == spelling(@hidden(pieces, numbering))
  }

  join(pieces.map(piece => @hide(piece, numbering) else fail Unnumbered {}))
}

fn Disguise.hide(self, piece: Piece, numbering: Numbering) -> Piece? {
  claim (result is not none) == is_numbered(piece, numbering)
  claim if result is some(hidden) { is_same_sort(piece, hidden) }
  claim if piece is :internal(inner) and result is some(:name(sent)) {
    @hide_internal(inner, numbering) is some(hidden) and sent == hidden.spelling()
  }

  match piece {
    :plain(_) => piece
    :address(address) => :address(addresses.stand_in(@cipher(), address))
    :endpoint(Endpoint { address, port }) =>
      :endpoint(Endpoint { address: addresses.stand_in(@cipher(), address), port })
    :name(name) => :name(try @alias(name, numbering))
    :internal(inner) => {
      hidden = try @hide_internal(inner, numbering)
      proof internals.stand_in_has(hidden)
      :name(hidden.spelled())
    }
  }
}

fn Disguise.hide_internal(self, inner: Internal, numbering: Numbering) -> Internal? {
  claim (result is not none) == is_numbered(:internal(inner), numbering)
  claim if result is some(hidden) {
    hidden.has_only_aliases() and @hides_as(inner, hidden, numbering)
  }

  prove if inner.user is some(:address(address)) {
    addresses.original(@cipher(), addresses.stand_in(@cipher(), address)) == address
  } by {
    if inner.user is some(:address(address)) { addresses.original_is_found(@cipher(), address) }
  }

  inner.replaced(name => @alias(name, numbering), address => addresses.stand_in(@cipher(), address))
}

fn Disguise.alias(self, name: Str, numbering: Numbering) -> Text? {
  claim (result is not none) == numbering.has(name)
  claim if result is some(alias) {
    aliases.is_alias(alias) and @name_behind(alias, numbering) == name
  }

  number = try numbering.number(name)
  proof aliases.number_is_found(@alias_key, number)
  aliases.alias(@alias_key, number)
}

// Takes the stand-in for a name, a path, an address or a list of addresses.
pub fn Disguise.original(self, stand_in: Str, numbering: Numbering, domains: Domains) -> Text? {
  hidden = split_addresses(stand_in) else split_path(stand_in)

  // Until a domain is listed, no stand-in has aliases that are joined.
  if domains.is_empty() and hidden.any(piece => piece is :name(name) and is_joined(name)) {
    return none
  }

  @uncover_all(hidden, numbering)
}

fn Disguise.uncover_all(self, hidden: [Piece], numbering: Numbering) -> Text? {
  claim (result is not none) == every piece in hidden { @uncover(piece, numbering) is not none }
  claim if result is some(text) {
    text == spelling(hidden.map(piece => @uncover(piece, numbering) else piece))
  }

  claim every sent_for: List<Piece> {
    if @hides_all(sent_for, numbering) and @hidden(sent_for, numbering) == hidden {
      result is some(text) and text == spelling(sent_for)
    }
  }

  var originals = List<Piece>()
  for piece in hidden { originals.push(try @uncover(piece, numbering)) }

  join(originals)
}

fn Disguise.uncover(self, piece: Piece, numbering: Numbering) -> Piece? {
  // Whatever a reviewer is given in place of a piece leads back to it, so no two pieces share one.
  claim every original: Piece {
    if @hide(original, numbering) == piece { result == original }
  } by {
    if original is :address(address) | :endpoint(Endpoint { address, .. }) {
      addresses.original_is_found(@cipher(), address)
    }
  }

  match piece {
    :plain(_) => piece
    :address(address) => :address(addresses.original(@cipher(), address))
    :endpoint(Endpoint { address, port }) =>
      :endpoint(Endpoint { address: addresses.original(@cipher(), address), port })
    :name(joined) if is_joined(joined) =>
      :internal(try @uncover_internal(try internals.parse(joined), numbering))
    :name(alias) => :name(try @name_behind(alias, numbering))
    :internal(_) => none
  }
}

fn Disguise.uncover_internal(self, hidden: Internal, numbering: Numbering) -> Internal? {
  claim every inner: Internal {
    if @hides_as(inner, hidden, numbering) { result == inner }
  }

  hidden.replaced(
    alias => @name_behind(alias, numbering),
    address => addresses.original(@cipher(), address),
  )
}

fn is_joined(stand_in: Str) -> Bool { stand_in.size > aliases.size }

fn Disguise.name_behind(self, alias: Str, numbering: Numbering) -> Text? {
  numbering.name(try aliases.number_behind(@alias_key, alias))
}

// ## The rules

pub spec fn are_numbered(pieces: [Piece], numbering: Numbering) -> Bool {
  every piece in pieces { is_numbered(piece, numbering) }
}

pub spec fn is_numbered(piece: Piece, numbering: Numbering) -> Bool {
  match piece {
    :name(name) => numbering.has(name)
    :internal(inner) => (every name in inner.user_names() { numbering.has(name) })
      and every name in inner.host { numbering.has(name) }
    :plain(_) | :address(_) | :endpoint(_) => true
  }
}

spec fn Disguise.hides_all(self, pieces: [Piece], numbering: Numbering) -> Bool {
  every piece in pieces { @hide(piece, numbering) is not none }
}

// Each piece's stand-in, if it hides them all.
pub spec fn Disguise.hidden(self, pieces: [Piece], numbering: Numbering) -> [Piece] {
  pieces.map(piece => @hide(piece, numbering) else piece)
}

// A name is always sent as an alias, and a port or a plain piece is never changed.
spec fn is_same_sort(piece: Piece, hidden: Piece) -> Bool {
  match piece {
    :plain(_) => hidden == piece
    :name(_) => hidden is :name(alias) and aliases.is_alias(alias)
    :address(address) => hidden is :address(other) and (other is :v4(_)) == (address is :v4(_))
    :endpoint(endpoint) => hidden is :endpoint(other) and other.port == endpoint.port
    :internal(_) =>
      hidden is :name(sent) and internals.is_stand_in(sent) and sent.size > aliases.size
  }
}

// Each of its names is sent as that name's alias, and only its punctuation and port stay.
spec fn Disguise.hides_as(self, inner: Internal, hidden: Internal, numbering: Numbering) -> Bool {
  hidden.port == inner.port
    and @are_aliases(inner.host, hidden.host, numbering)
    and match inner.user {
      some(:address(address)) => hidden.user is some(:address(other))
        and other == addresses.stand_in(@cipher(), address)
        and addresses.original(@cipher(), other) == address
      some(:names(names)) =>
        hidden.user is some(:names(sent)) and @are_aliases(names, sent, numbering)
      none => hidden.user is none
    }
}

spec fn Disguise.are_aliases(self, names: [Text], sent: [Text], numbering: Numbering) -> Bool {
  sent.size == names.size and every i, name in names {
    @alias(name, numbering) == sent[i] and @name_behind(sent[i], numbering) == name
  }
}

// Looking up the text that's sent for an account or a path gives it back, so no two share one. But
// an internal host or email address in it may come back with some letters in another case.
pub proof fn paths_are_found(
  disguise: Disguise,
  path: Str,
  numbering: Numbering,
  domains: Domains,
) {
  spec whole = split_path(path)
  spec original = domains.split_names(whole)
  claim if disguise.stand_in(original, numbering) returns sent {
    disguise.original(sent, numbering, domains) is some(found)
      and found == spelling(original)
      and differ_only_in_case(found, path)
      and if (every piece in original { piece is not :internal(_) }) { found == path }
  }

  if disguise.stand_in(original, numbering) returns sent {
    spec hidden = disguise.hidden(original, numbering)
    hidden_path_is_a_path(disguise, whole, original, numbering)
    pieces.paths_split_one_way(hidden, split_path(sent))
    address_lists.paths_are_not_misread(hidden, sent)
    hidden_is_found(disguise, original, sent, numbering, domains)
    splitting_keeps_spelling(whole, original)
  }
}

// So does looking up what's sent for an address or a list of them, whatever each has attached. The
// addresses come back in their standard spellings, and a zone as a part of a path does.
pub proof fn addresses_are_found(
  disguise: Disguise,
  list: List<Piece>,
  numbering: Numbering,
  domains: Domains,
) {
  require is_list(list), are_numbered(domains.split_names(list), numbering)

  spec original = domains.split_names(list)
  claim disguise.stand_in(original, numbering) returns sent
    and disguise.original(sent, numbering, domains) is some(found)
    and found == spelling(original)
    and differ_only_in_case(found, spelling(list))
    and if (every piece in original { piece is not :internal(_) }) { found == spelling(list) }

  if disguise.stand_in(original, numbering) returns sent {
    spec hidden = disguise.hidden(original, numbering)
    sorts_are_kept(disguise, list, original, numbering)
    same_sorts_make_a_list(list, hidden)
    list_has_no_internal(list)
    prove has_only_stand_ins(hidden)
    prove split_addresses(sent) is some(found) and found == hidden  // It reads back as sent.
    hidden_is_found(disguise, original, sent, numbering, domains)   // as for a path
    splitting_keeps_spelling(list, original)
  }
}

// A replaced path is inside another exactly when the original was, if no part of the outer one is
// an internal host or email address. If one is, its case may make no difference.
pub proof fn ancestry_is_kept(
  disguise: Disguise,
  outer: Str,
  inner: Str,
  separator: Text,
  numbering: Numbering,
  domains: Domains,
) {
  require separator == "/" or separator == `\`

  spec a = domains.split_names(split_path(outer))
  spec b = domains.split_names(split_path(inner))
  claim if disguise.stand_in(a, numbering) returns sent_outer
      and disguise.stand_in(b, numbering) returns sent_inner {
    spec is_inside = sent_inner.bytes.starts_with(sent_outer + separator)
    (if inner.bytes.starts_with(outer + separator) { is_inside })
      and (if is_inside {
        inner.bytes.lower_ascii().starts_with((outer.bytes + separator.bytes).lower_ascii())
      })
      and if is_inside and (every piece in a { piece is not :internal(_) }) {
        inner.bytes.starts_with(outer + separator)
      }
  }

  if disguise.hides_all(a, numbering) and disguise.hides_all(b, numbering) {
    hidden_path_is_a_path(disguise, split_path(outer), a, numbering)
    hidden_path_is_a_path(disguise, split_path(inner), b, numbering)
    pieces.ancestry_goes_by_pieces(split_path(outer), :plain(separator), split_path(inner))
    pieces.ancestry_goes_by_pieces(
      disguise.hidden(a, numbering),
      :plain(separator),
      disguise.hidden(b, numbering),
    )
    hiding_keeps_prefixes(disguise, a + [:plain(separator)], b, numbering)
    splitting_keeps_prefixes(
      domains,
      split_path(outer) + [:plain(separator)],
      split_path(inner),
      a + [:plain(separator)],
      b,
    )
  }
}

// Two hosts' stand-ins end in exactly as many equal labels as they did, unless one keeps an alias.
pub proof fn domains_are_kept(
  disguise: Disguise,
  a: Text,
  b: Text,
  count: Size,
  numbering: Numbering,
  domains: Domains,
) {
  require domains.is_split_host(a), domains.is_split_host(b)
  claim if disguise.stand_in(domains.split_names([:name(a)]), numbering) returns sent_a
      and disguise.stand_in(domains.split_names([:name(b)]), numbering) returns sent_b {
    share_last_labels(sent_a, sent_b, count)
      == share_last_labels(a.bytes.lower_ascii(), b.bytes.lower_ascii(), count)
  }

  if disguise.stand_in(domains.split_names([:name(a)]), numbering) returns sent_a
      and disguise.stand_in(domains.split_names([:name(b)]), numbering) returns sent_b {
    labels_match_as_they_did(disguise, a, b, sent_a, sent_b, numbering, domains)
  }
}

spec fn share_last_labels(a: [u8], b: [u8], count: Int) -> Bool {
  (x, y) = (a.parts('.'), b.parts('.'))
  count <= min(x.size, y.size) and every i in 1..count + 1 { x[x.size - i] == y[y.size - i] }
}

// Wherever two addresses are found, with a port or without, their stand-ins share exactly as many
// leading bits as they did.
pub proof fn networks_are_kept(
  disguise: Disguise,
  a: Piece,
  b: Piece,
  count: Size,
  numbering: Numbering,
) {
  claim if address_in(a) is some(x) and address_in(b) is some(y) {
    address_in(disguise.hide(a, numbering)) is some(hidden_x)
      and address_in(disguise.hide(b, numbering)) is some(hidden_y)
      and share_leading_bits(hidden_x, hidden_y, count) == share_leading_bits(x, y, count)
  }

  if address_in(a) is some(x) and address_in(b) is some(y) {
    addresses.prefixes_are_kept(disguise.cipher(), x, y, count)
  }
}

// With new keys, a loopback address is sent as it is, with any port, and leads back to itself. No
// other address is sent as a loopback one.
pub proof fn loopback_is_shown(disguise: Disguise, piece: Piece, numbering: Numbering) {
  require disguise.keeps_loopback
  claim if address_in(piece) is some(address) and is_loopback(address) {
    disguise.hide(piece, numbering) == piece and disguise.uncover(piece, numbering) == piece
  }

  claim if address_in(disguise.hide(piece, numbering)) is some(sent) and is_loopback(sent) {
    address_in(piece) == sent
  }

  if address_in(piece) is some(address) { addresses.loopback_is_kept(disguise.cipher(), address) }
}

spec fn address_in(piece: Piece?) -> Addr? {
  match piece {
    some(:address(address) | :endpoint(Endpoint { address, .. })) => address
    else => none
  }
}

// Whatever names are added later, what had a stand-in has the same one.
pub proof fn stand_ins_are_kept(
  disguise: Disguise,
  originals: [Piece],
  before: Numbering,
  after: Numbering,
) {
  require after.keeps_entries_of(before)
  claim if disguise.stand_in(originals, before) returns sent {
    disguise.stand_in(originals, after) == sent
  }

  prove every name: Text {
    if before.has(name) { after.has(name) }
  }

  if disguise.stand_in(originals, before) returns _
      and disguise.stand_in(originals, after) returns _ {
    prove every piece in originals {
      disguise.hide(piece, before) is some(hidden) and disguise.hide(piece, after) == hidden
    } by {
      if piece is :name(name) { numbering.numbers_are_kept(before, after, name) }
      if piece is :internal(inner) { internal_stand_in_is_kept(disguise, inner, before, after) }
    }
  }
}
