// A URL is hidden as a path, except that its host keeps its stand-in if that's an address or
// an internal host.
part of free_text

const ends_host = ascii_set("/?#")

// Splits the part of a path that's like "bob@10.0.0.1:22?x=1". Returns none unless it follows "://"
// and its host is an address or an internal host.
fn Search.split_url_host(self, start: Int, end: Int, respelled: Respelled) -> List<Piece>? {
  claim if result is some(found) {
    every piece in found { gives_nothing_away(piece) }
  }

  if not follows_scheme(@text, start) { return none }
  limit = start + (@text[start..end].find_in(ends_host) else end - start)
  host_start = if @text[start..limit].find_last('@') is some(at) { start + at + 1 } else { start }
  user = if host_start > start { split_path(@text[start..host_start - 1]) } else { [] }
  (through_host, host_end) = try (@split_internal_host(user, start, host_start, limit)
    else @split_address_host(user, host_start, limit, end, respelled))

  if host_end == end { return through_host }
  through_host + [:plain(@text[host_end..host_end + 1])] + split_path(@text[host_end + 1..end])
}

// Returns the pieces up to the end of any port, and that end, which may be at a backslash.
fn Search.split_internal_host(
  self,
  user: [Piece],
  start: Int,
  host_start: Int,
  limit: Int,
) -> (List<Piece>, Int)? {
  require 0 <= start <= host_start <= limit <= @text.size
  claim if result is some((_, end)) {
    end == limit or (start <= end < limit and @text[end] == '\\')
  }

  claim if result is some((found, _)) and (every piece in user { gives_nothing_away(piece) }) {
    every piece in found { gives_nothing_away(piece) }
  }

  port_start = host_start + try @domains.find_in(@text[host_start..limit]).get(0)
  end = port_start + @text[port_start..limit].find_or_end('\\')
  if @domains.keeps(@text[start..end]) { return ([:name(@text[start..end])], end) }

  Mention { user: none, host } = try @domains.read_escaped(@text[host_start..end]) else return none
  (if user.is_empty() { [:name(host)] } else { @with_host(user, host) }, end)
}

// Does the same for an address. `end` is that of the path's part.
fn Search.split_address_host(
  self,
  user: [Piece],
  start: Int,
  limit: Int,
  end: Int,
  respelled: Respelled,
) -> (List<Piece>, Int)? {
  require 0 <= start <= limit <= @text.size
  claim if result is some((_, host_end)) {
    host_end == limit or (start <= host_end < limit and @text[host_end] == '\\')
  }

  claim if result is some((found, _))
      and not @text[start..limit].has('/')
      and (every piece in user { gives_nothing_away(piece) }) {
    every piece in found { gives_nothing_away(piece) }
  }

  (host, host_end) = @read_host(start, limit, respelled)
  var pieces: List<Piece> = if user.is_empty() { [] } else { user + [:plain("@")] }

  // A closing bracket at the end isn't taken for part of a path, and so it's shown after this.
  is_left_open =
    host_end == end and @text.get(end) == ']' and host.starts_with("[") and not host.has(']')
  pieces.append(try split_host(if is_left_open { host + "]" } else { host }))
  if is_left_open { _ = pieces.pop() }
  (pieces, host_end)
}

// Returns the host with its address unescaped, and where it ends, which may be at a backslash.
fn Search.read_host(self, start: Int, limit: Int, respelled: Respelled) -> (Text, Int) {
  require 0 <= start <= limit <= @text.size
  claim if not @text[start..limit].has('/') { not result.0.has('/') }
  claim result.1 == limit or (start <= result.1 < limit and @text[result.1] == '\\')

  first = if @text.get(start) == '[' { start + 1 } else { start }
  var host = "", rest = start
  if respelled.ends.get(first) is some(end)
      and first < end <= limit
      and respelled.addresses.get((first, end)) is some(address) {
    proof pieces.host_has(:address(address))
    host = "{@text[start..first]}{address}"
    rest = end
  }

  end = rest + @text[rest..limit].find_or_end('\\')
  (host + @text[rest..end], end)
}

fn split_host(host: Str) -> List<Piece>? {
  claim if result is some(found) and not host.has('/') {
    every piece in found { gives_nothing_away(piece) }
  }

  pieces = try split_item(host)

  // In a URL, what follows "10.0.0.1%" is an escape and not a zone.
  if pieces is [:address(:v4(_)), _, ..] { none } else { pieces }
}

fn follows_scheme(text: [u8], at: Int) -> Bool { text[..at].ends_with("://") }

// Elsewhere "::" alone is taken for punctuation. `start` is where the path's part begins.
fn is_unspecified_host(text: [u8], start: Int, at: Int) -> Bool {
  text[at..].starts_with("[::]")
    and follows_scheme(text, start)
    and (at == start or text[at - 1] == '@')
}
