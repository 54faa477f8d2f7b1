// Reads what an address field holds. That's one address or a list of them, and each may have
// something attached.
part proofs/address_lists

import addr { Addr }
import ./decimals { read_decimal }
import ./internals { is_stand_in }
import ./pieces {
  Piece, is_address, is_path, is_prefix_length, spelling, split_address, split_path, text_of,
}

const list_marks = ascii_set(", ")

// Returns none unless every item is an address. A comma, with any spaces around it, separates them.
pub fn split_addresses(text: Str) -> List<Piece>? {
  claim if result is some(pieces) { is_list(pieces) }

  // A text that can't be a list is read as one item.
  claim if has_no_marks(text) { result == split_item(text) }

  // A list that was sent to a reviewer is read back as it was written.
  claim every sent: List<Piece> {
    if is_sent_as(sent, text) { result is some(pieces) and pieces == sent }
  }

  var pieces = List<Piece>(), rest = text
  loop {
    invariant if pieces.last() is some(last) {
      is_gap(last) and is_list(pieces[..pieces.size - 1]) and not has_no_marks(text)
    } else {
      rest == text
    }

    invariant every sent: List<Piece> {
      if is_sent_as(sent, text) {
        pieces.is_prefix_of(sent) and is_sent_as(sent[pieces.size..], rest)
      }
    }

    end = rest.find_in(list_marks) else rest.size
    prove every sent: List<Piece> {
      if is_sent_as(sent, text) { begins_with_item(sent[pieces.size..], rest, end) }
    } by {
      if is_sent_as(sent, text) { list_begins(sent[pieces.size..], rest, end) }
    }

    found = split_item(rest[..end])
    prove every sent: List<Piece> {
      if is_sent_as(sent, text) {
        found is some(item) and item == first_item(sent[pieces.size..])
      }
    } by {
      if is_sent_as(sent, text) {
        item_reads_back(first_item(sent[pieces.size..]), rest[..end])
      }
    }

    item = try found
    proof list_grows(pieces, item)
    pieces.append(item)
    if end == rest.size { return pieces }

    next = rest.skip(end, list_marks)
    if rest.bytes[end..next].count(byte => byte == ',') != 1 { return none }
    pieces.push(:plain(rest[end..next]))
    rest = rest[next..]
  }
}

pub fn split_item(text: Str) -> List<Piece>? {
  claim if result is some(pieces) { is_item(pieces) }
  claim if split_address(text) is some(pieces) { result == pieces }

  split_address(text) else split_attached(text)
}

const ends_zone = ascii_set("]/")

// Reads an address that's in brackets or has a zone, as in "[::1]" or "[fe80::1%eth0]:22".
fn split_attached(text: Str) -> List<Piece>? {
  is_in_brackets = text.starts_with("[")
  inside = if is_in_brackets { text[1..] } else { text }
  end = inside.find_in(ends_zone) else inside.size
  (host, after_mark) = inside[..end].cut('%')
  (address, ending) = (try addr.parse(host), inside[end..])
  if not may_end(address, is_in_brackets, ending) { return none }

  zone = after_mark else {
    return if ending == "]" { [:plain("["), :address(address), :plain("]")] } else { none }
  }

  if split_path(zone) is not [:name(_)] { return none }
  var pieces: List<Piece> = [:address(address), :plain("%"), :name(zone)]
  if is_in_brackets { pieces.insert(0, :plain("[")) }
  if ending != "" { pieces.push(:plain(ending)) }
  pieces
}

// An address takes the same port or prefix length as it would with no zone.
fn may_end(address: Addr, is_in_brackets: Bool, ending: [u8]) -> Bool {
  is_v6 = address is :v6(_, _)
  match ending {
    [] => not is_in_brackets
    [']'] => is_in_brackets
    [']', ':', ..] => is_in_brackets and is_v6 and read_decimal(ending[2..]) is not none
    ['/', ..] => not is_in_brackets
      and read_decimal(ending[1..]) is some(length)
      and length <= if is_v6 { 128 } else { 32 }
    else => false
  }
}

// ## The rules

// A list is some items, with a gap between each and the next.
pub spec fn is_list(pieces: [Piece]) -> Bool {
  gap = pieces.find_where(piece => is_gap(piece)) else return is_item(pieces)
  is_item(pieces[..gap]) and is_list(pieces[gap + 1..])
}

pub spec fn is_gap(piece: Piece) -> Bool {
  piece is :plain(text)
    and text.bytes.count(byte => byte == ',') == 1
    and every byte in text.bytes { byte is ',' | ' ' }
}

// Nothing of an item is shown as it is but brackets, "%", and a port or a prefix length.
pub spec fn is_item(pieces: [Piece]) -> Bool {
  match pieces {
    [:plain(open), :address(_), :plain(close)] => open == "[" and close == "]"
    [:address(_), :plain(mark), :name(_)] => mark == "%"
    [:address(address), :plain(mark), :name(_), :plain(ending)] =>
      mark == "%" and is_prefix_length(ending, if address is :v4(_) { 32 } else { 128 })
    [:plain(open), :address(address), :plain(mark), :name(_), :plain(ending)] => open == "["
      and mark == "%"
      and (ending == "]" or (address is :v6(_, _) and is_bracket_and_port(ending)))
    else => is_address(pieces)
  }
}

pub spec fn is_bracket_and_port(ending: [u8]) -> Bool {
  ending.size > 2
    and ending[0] == ']'
    and ending[1] == ':'
    and ending[2..].parse_digits(10) is some(port)
    and port <= 65_535
    and (ending.size == 3 or ending[2] != '0')
}

pub spec fn has_no_marks(text: [u8]) -> Bool {
  every byte in text { byte is not ',' | ' ' }
}

pub spec fn has_only_stand_ins(pieces: [Piece]) -> Bool {
  every piece in pieces {
    if piece is :name(name) { is_stand_in(name) }
  }
}

pub spec fn is_sent_as(list: [Piece], text: [u8]) -> Bool {
  is_list(list) and has_only_stand_ins(list) and spelling(list) == text
}

// A path that was sent to a reviewer is never mistaken for a list, or for something attached.
pub proof fn paths_are_not_misread(path: [Piece], text: Str) {
  require is_path(path), has_only_stand_ins(path), spelling(path) == text
  claim if split_addresses(text) is some(found) { found == path }

  prove every piece in path {
    every byte in text_of(piece) { byte is not ',' | ' ' | '%' }
  } by {
    pieces.host_has(piece)
  }

  prove has_no_marks(text) and not text.has('%')

  spec last = path[path.size - 1]
  pieces.host_has(last)

  pieces.paths_are_not_misread(path, text)
}

// An address by itself, or with a port or a prefix length, is read as it is with no list around it.
pub proof fn one_address_is_a_list(text: Str) {
  claim if split_address(text) is some(one) { split_addresses(text) == one }

  pieces.address_text_has(text)
}
