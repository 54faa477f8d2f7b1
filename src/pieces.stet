// Splits a value into the pieces that are replaced, and those that are shown as they are.
import addr { Addr }

pub type Piece = plain(Text) | name(Text) | address(Addr)

// Each part of a path is replaced by itself, which keeps its ancestry.
pub fn split_path(path: Str) -> List<Piece> {
  var pieces = List<Piece>(), start = 0
  for at, byte in path.bytes {
    if byte is not '/' | '\\' { continue }
    pieces.append(split_part(path[start..at]))
    pieces.push(:plain(path[at..at + 1]))
    start = at + 1
  }

  pieces + split_part(path[start..])
}

// A part that spells an address gets that address's stand-in. Only the standard spelling counts,
// since "::1" and "0::1" are different directories.
fn split_part(part: Str) -> List<Piece> {
  if part is "" | "." | ".." { return [:plain(part)] }
  if split_endpoint(part) is some(pieces) and join(pieces) == part { pieces } else { [:name(part)] }
}

// Reads an address that may have a port, as in "[::1]:22", or a prefix length, as in "10.0.0.0/8".
pub fn split_address(text: Str) -> List<Piece>? {
  (network, after_slash) = text.cut('/')
  length = after_slash else return split_endpoint(text)
  if addr.parse_net_masked(text) is none { return none }
  [:address(try addr.parse(network)), :plain("/{length}")]
}

fn split_endpoint(text: Str) -> List<Piece>? {
  if addr.parse(text) is some(address) { return [:address(address)] }
  addr.Endpoint { address, port } = try addr.parse_endpoint(text)
  match address {
    :v4(_) => [:address(address), :plain(":{port}")]
    :v6(_, _) => [:plain("["), :address(address), :plain("]:{port}")]
  }
}

// Returns the text that the pieces spell, with nothing replaced.
pub fn join(pieces: [Piece]) -> Text {
  var text = ""
  for piece in pieces {
    match piece {
      :plain(part) | :name(part) => text.add(part)
      :address(address) => text.add("{address}")
    }
  }

  text
}
