// Splits a value into the pieces that are replaced, and those that are shown as they are.
part proofs/pieces

import addr { Addr, Endpoint }
import ./internals { Internal }

// A value is first split with no regard to domains, which then turn some of its names `internal`.
pub type Piece = plain(Text) | name(Text) | address(Addr) | endpoint(Endpoint) | internal(Internal)

// Each part of a path is replaced by itself, which keeps its ancestry.
pub fn split_path(path: Str) -> List<Piece> {
  claim is_path(result) and spelling(result) == path

  var pieces = List<Piece>(), start = 0
  for at, byte in path.bytes {
    invariant start <= at and is_one_part(path.bytes[start..at])
    invariant pieces.size % 2 == 0
      and alternates(pieces)
      and spelling(pieces) == path.bytes[..start]

    if byte is not '/' | '\\' { continue }
    pieces.push(read_part(path[start..at]))
    pieces.push(:plain(path[at..at + 1]))
    start = at + 1
  }

  pieces.push(read_part(path[start..]))
  pieces
}

// A part that spells an address gets that address's stand-in. Only the standard spelling counts,
// since "::1" and "0::1" are different directories.
fn read_part(part: Str) -> Piece {
  claim text_of(result) == part
  claim if is_one_part(part) { is_part(result) }

  if part is "" | "." | ".." { return :plain(part) }
  if read_host(part) is some(host) and join([host]) == part { return host }

  prove every address: Addr { addr.text_of(address) != part } by { address_reads_back(address) }
  prove every endpoint: Endpoint { addr.endpoint_text(endpoint) != part } by {
    endpoint_reads_back(endpoint)
  }

  :name(part)
}

// Reads an address that may have a port, as in "[::1]:22", or a prefix length, as in "10.0.0.0/8".
pub fn split_address(text: Str) -> List<Piece>? {
  claim if result is some(pieces) { is_address(pieces) }
  claim if addr.parse_spec(text) is some(address) {
    result is some([:address(found)]) and found == address
  }

  // However the address is spelled, the pieces are what the text says.
  claim match result {
    some([:address(address)]) => addr.parse_spec(text) == address
    some([:endpoint(Endpoint { address, port })]) =>
      addr.parsed_endpoint(text) == some((address, Int(port)))
    some([:address(address), :plain(suffix)]) =>
      addr.parse_spec(text.cut('/').0) == address and text == text.cut('/').0 + suffix
    else => result is none
  }

  (network, after_slash) = text.cut('/')
  length = after_slash else return [try read_host(text)]
  if addr.parse_net_masked(text) is none { return none }
  [:address(try addr.parse(network)), :plain("/{length}")]
}

fn read_host(text: Str) -> Piece? {
  if addr.parse(text) is some(address) { return :address(address) }
  :endpoint(try addr.parse_endpoint(text))
}

// Returns the text that the pieces spell, with nothing replaced.
pub fn join(pieces: [Piece]) -> Text {
  claim result == spelling(pieces)

  var text = ""
  for piece in pieces {
    match piece {
      :plain(part) | :name(part) => text.add(part)
      :address(address) => text.add("{address}")
      :endpoint(endpoint) => text.add("{endpoint}")
      :internal(inner) => text.add(inner.spelled())
    }
  }

  text
}

// ## The rules

pub spec fn text_of(piece: Piece) -> [u8] {
  match piece {
    :plain(part) | :name(part) => part.bytes
    :address(address) => addr.text_of(address)
    :endpoint(endpoint) => addr.endpoint_text(endpoint)
    :internal(inner) => inner.spelling()
  }
}

pub spec fn spelling(pieces: [Piece]) -> [u8] { pieces.flat_map(piece => text_of(piece)) }

// A path is some parts, with a separator between each and the next.
pub spec fn is_path(pieces: [Piece]) -> Bool { pieces.size % 2 == 1 and alternates(pieces) }

spec fn alternates(pieces: [Piece]) -> Bool {
  every i, piece in pieces {
    if i % 2 == 0 { is_part(piece) } else { is_separator(piece) }
  }
}

pub spec fn is_separator(piece: Piece) -> Bool {
  piece is :plain(text) and (text == "/" or text == `\`)
}

// The only parts that are shown as they are have nothing but dots.
pub spec fn is_part(piece: Piece) -> Bool {
  match piece {
    :plain(part) => is_dots(part)
    :name(part) => is_one_part(part) and not is_dots(part) and not spells_host(part)
    :address(_) | :endpoint(_) => true
    :internal(_) => false
  }
}

spec fn is_one_part(text: [u8]) -> Bool { not text.has('/') and not text.has('\\') }

spec fn is_dots(text: [u8]) -> Bool { text == "" or text == "." or text == ".." }

spec fn spells_host(text: [u8]) -> Bool {
  (any address: Addr { addr.text_of(address) == text })
    or any endpoint: Endpoint { addr.endpoint_text(endpoint) == text }
}

// An address may have a port or a prefix length, and nothing else of it is shown as it is.
pub spec fn is_address(pieces: [Piece]) -> Bool {
  match pieces {
    [:address(_)] | [:endpoint(_)] => true
    [:address(address), :plain(suffix)] =>
      is_prefix_length(suffix, if address is :v4(_) { 32 } else { 128 })
    else => false
  }
}

pub spec fn is_prefix_length(suffix: [u8], max_length: Int) -> Bool {
  suffix.size > 1
    and suffix[0] == '/'
    and suffix[1..].parse_digits(10) is some(length)
    and length <= max_length
    and (suffix.size == 2 or suffix[1] != '0')
}

// A text is only one path.
pub proof fn paths_split_one_way(a: [Piece], b: [Piece]) {
  require is_path(a), is_path(b), spelling(a) == spelling(b)
  claim a == b

  path_begins(a)
  path_begins(b)
  if text_of(a[0]) == text_of(b[0]) { parts_are_spelled_apart(a[0], b[0]) }
  if a.size > 1 and b.size > 1 { paths_split_one_way(a[2..], b[2..]) }
}

// An address is read back as it was written.
pub proof fn addresses_read_back(pieces: [Piece], text: Str) {
  require is_address(pieces), spelling(pieces) == text
  claim split_address(text) is some(found) and found == pieces

  part_reads_back(pieces[0])
  if pieces.size == 1 {
    prove text == text_of(pieces[0])
  } else {
    prove text.find('/') == text_of(pieces[0]).size
  }
}

// A path is never mistaken for an address with a prefix length, if each name in it has a dash, as
// an alias does.
pub proof fn paths_are_not_misread(path: [Piece], text: Str) {
  require is_path(path), spelling(path) == text
  require every piece in path {
    if piece is :name(name) { name.has('-') }
  }

  claim if split_address(text) is some(found) { found == path }

  path_begins(path)
  part_reads_back(path[0])
  parsed_address_has(text)
  parsed_endpoint_has(text)
  if path.size > 1 {
    parsed_address_has(text.cut('/').0)
    spec first = text_of(path[0])
    if text_of(path[1]) == "/" {
      prove text.find('/') == first.size
      prove text[first.size + 1..] == spelling(path[2..])
      prove spelling(path[2..]).parse_digits(10) is none by { path_is_not_a_number(path[2..]) }
      prove addr.parsed_cidr(text) is none
    } else {
      prove text[first.size] == '\\'
      prove text.cut('/').0.has('\\')
    }
  }
}

// One path is inside another exactly when its pieces begin with the other's and a separator.
pub proof fn ancestry_goes_by_pieces(outer: [Piece], separator: Piece, inner: [Piece]) {
  require is_path(outer), is_separator(separator), is_path(inner)
  claim spelling(inner).starts_with(spelling(outer) + text_of(separator))
    == (outer + [separator]).is_prefix_of(inner)

  path_begins(outer)
  path_begins(inner)
  if text_of(outer[0]) == text_of(inner[0]) { parts_are_spelled_apart(outer[0], inner[0]) }
  if outer.size > 1 and inner.size > 1 {
    ancestry_goes_by_pieces(outer[2..], separator, inner[2..])
  }
}

// An address is written with hexadecimal digits, colons and dots, and a port may add brackets.
pub proof fn host_has(piece: Piece) {
  spec text = text_of(piece)
  claim if piece is :address(address) {
    addr.parse_spec(text) == address
      and text.size > 0
      and every byte in text { is_address_byte(byte) }
  }

  claim if piece is :endpoint(_) {
    text.size > 0
      and text[text.size - 1] != ']'
      and every byte in text { is_address_byte(byte) or byte is '[' | ']' }
  }

  if piece is :address(address) | :endpoint(Endpoint { address, .. }) {
    address_reads_back(address)
    addr.address_characters(addr.text_of(address), address)
    prove every byte in addr.text_of(address) { is_address_byte(byte) }
  }
}

// So what has a dash and no separator is a name.
pub proof fn dash_makes_a_name(text: Text) {
  require text.has('-'), is_one_part(text)
  claim is_part(:name(text))

  prove every address: Addr { addr.text_of(address) != text } by { host_has(:address(address)) }
  prove every endpoint: Endpoint { addr.endpoint_text(endpoint) != text }
}

// An address has those bytes in any spelling, and a prefix length adds a slash.
pub proof fn address_text_has(text: Str) {
  claim if split_address(text) is not none {
    not text.ends_with("]")
      and every byte in text.bytes { is_address_byte(byte) or byte is '[' | ']' | '/' }
  }

  spelled_address_has(text)
  spelled_endpoint_has(text)
}

pub spec fn is_address_byte(byte: u8) -> Bool { byte is '0'..=':' | '.' | 'a'..='f' | 'A'..='F' }
