// Reads what an address field holds. That's one address or a list of them, and each may have
// something attached.
import addr { Addr }
import ./pieces { Piece, split_address, split_path }

const list_marks = ascii_set(", ")

// Returns none unless every item is an address. A comma, with any spaces around it, separates them.
pub fn split_addresses(text: Str) -> List<Piece>? {
  var pieces = List<Piece>(), rest = text
  loop {
    end = rest.find_in(list_marks) else rest.size
    pieces.append(try split_item(rest[..end]))
    if end == rest.size { return pieces }

    next = rest.skip(end, list_marks)
    if rest.bytes[end..next].count(byte => byte == ',') != 1 { return none }
    pieces.push(:plain(rest[end..next]))
    rest = rest[next..]
  }
}

pub fn split_item(text: Str) -> List<Piece>? { split_address(text) else split_attached(text) }

const ends_zone = ascii_set("]/")

// Reads an address that's in brackets or has a zone, as in "[::1]" or "[fe80::1%eth0]:22".
fn split_attached(text: Str) -> List<Piece>? {
  is_in_brackets = text.starts_with("[")
  inside = if is_in_brackets { text[1..] } else { text }
  end = inside.find_in(ends_zone) else inside.size
  (host, zone) = inside[..end].cut('%')
  (address, ending) = (try addr.parse(host), inside[end..])
  if not may_end(address, is_in_brackets, ending) { return none }

  var pieces: List<Piece> = if is_in_brackets { [:plain("[")] } else { [] }
  pieces.push(:address(address))
  if zone is some(name) {
    if split_path(name) is not [:name(_)] { return none }
    pieces.append([:plain("%"), :name(name)])
  }

  if ending != "" { pieces.push(:plain(ending)) }
  pieces
}

// An address takes the same port or prefix length as it would with no zone.
fn may_end(address: Addr, is_in_brackets: Bool, ending: [u8]) -> Bool {
  is_v6 = address is :v6(_, _)
  match ending {
    [] => not is_in_brackets
    [']'] => is_in_brackets
    [']', ':', ..] => is_in_brackets and is_v6 and is_number(ending[2..], 65_535)
    ['/', ..] => not is_in_brackets and is_number(ending[1..], if is_v6 { 128 } else { 32 })
    else => false
  }
}

fn is_number(digits: [u8], max: Int) -> Bool {
  digits.parse_digits(10) is some(number)
    and number <= max
    and (digits.size == 1 or digits[0] != '0')
}
