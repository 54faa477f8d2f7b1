// The names and addresses that a text doesn't write plainly, as in "bob%40corp" or "fe80%3A%3A1".
// They only add to what's found as it's written.
part of free_text

type Respelled {
  ends: Map<Int, Int>,  // by where each begins
  addresses: Map<(Int, Int), Addr> = Map(),  // by where each begins and ends
  path_starts: Set<Int> = Set(),  // the slashes after those that don't begin a prefix length
}

fn Respelled.begins_in(self, start: Int, end: Int) -> Bool {
  any at in start..end { @ends.has(at) }
}

fn Search.find_respelled(self) -> Respelled {
  var found = Respelled { ends: @respelled_names() }
  if @text.find_in(escape_marks) is none { return found }

  for start in 0..@text.size {
    EscapedAddress { address, end } = @escaped_address(start) else continue
    found.ends[start] = max(end, found.ends.get(start) else end)
    if address is some(standard) { found.addresses[(start, end)] = standard }
    if @starts_path_as_written(start, end) { found.path_starts.add(end) }
  }

  found
}

fn Search.respelled_names(self) -> Map<Int, Int> {
  found = find_respelled_names(
    @text,
    @known,
    start => is_boundary(@text, start),
    // An ordinary word is shown as the config spells it, whichever way that writes its accents.
    (name, start, end) => @is_spelling_of(name, start, end)
      and not @ordinary_words.has(@folded[start..end]),
  )

  var ends = Map<Int, Int>()
  for start, end in found {
    first = if may_begin_with_separator(@text[start..end]) { start + 1 } else { start }
    if first > start and found.get(first) == end { continue }
    if end > @end_of_name(first) { ends[start] = end }
  }

  ends
}

// The backslash in "CORP\_svc" isn't part of the name. The first in "\(ops\)" or "\\u00c9mile" is.
fn may_begin_with_separator(spelling: [u8]) -> Bool {
  rest = spelling.strip_prefix(`\`) else return false
  not rest.starts_with(`\`)
    and every at, byte in rest { byte != '\\' or is_alphanumeric_at(rest, at + 1) }
}

// A path begins after an escape or a name, even one that's the end of an address, as in
// "::%31/8/x".
fn Search.starts_path_as_written(self, start: Int, slash: Int) -> Bool {
  @text.get(slash) == '/'
    and (starts_word(@text, slash) or any at in start..slash {
      is_boundary(@text, at) and (@end_of_name(at) == slash or end_of_address(@text, at) == slash)
    })
}

// ## Addresses

// It has no `address` if that's one like "010.0.0.1", which is hidden as a name.
data EscapedAddress { address: Addr?, end: Int }

fn Search.escaped_address(self, start: Int) -> EscapedAddress? {
  found = try read_escaped_address(@text, start)
  if @has_attachment(start, found.end) or begins_in_escape(@text, start, found.end) { return none }
  if goes_on_into_folder(@text, start, found) { return none }

  // What only looks like an address mustn't cost a real one its stand-in, as in "10.0.0.1%2E443".
  if found.address is none and overlaps_plain_address(@text, start, found.end) { return none }
  found
}

// Returns the longest address at `start` that has an escape in it.
fn read_escaped_address(text: [u8], start: Int) -> EscapedAddress? {
  after_plain = text[start..].first_items(max_address_size).skip(0, address_bytes)
  if not escape_marks.has(try text.get(start + after_plain)) or not is_boundary(text, start) {
    return none
  }

  var spelled = List<u8>(), ends: List<Int> = [start]
  while spelled.size < max_address_size
      and address_byte(text, ends[spelled.size]) is some((byte, end)) {
    spelled.push(byte)
    ends.push(end)
  }

  for size in reverse max(3, after_plain + 1)..spelled.size + 1 {
    if is_boundary(text, ends[size]) and is_taken_for_address(spelled[..size], text, start) {
      return EscapedAddress { address: addr.parse(spelled[..size]), end: ends[size] }
    }
  }

  none
}

// Returns the byte of an address that's written or escaped at `at`, and where it ends.
fn address_byte(text: [u8], at: Int) -> (u8, Int)? {
  if address_bytes.has(try text.get(at)) { return (text[at], at + 1) }

  // The backslash before a whole address is a separator, as in "\\64.12.1.9\share". Nobody writes
  // one with a leading zero, so "fe8\060::1" has an escape.
  if text[at..] is ['\\', '1'..='7', ..] and end_of_whole_address(text, at + 1) is not none {
    return none
  }

  Character { value, end } = try read_escape(text, at).first()
  byte = try u8.of(Int(value))
  if address_bytes.has(byte) { (byte, end) } else { none }
}

fn overlaps_plain_address(text: [u8], start: Int, end: Int) -> Bool {
  any at in max(0, start - max_address_size)..end {
    end_of_whole_address(text, at) is some(plain_end) and plain_end > start
  }
}

// Returns none unless a real address is written plainly at `start`.
fn end_of_whole_address(text: [u8], start: Int) -> Int? {
  if not is_boundary(text, start) { return none }
  end = end_of_address(text, start)
  if addr.parse(text[start..end]) is none { none } else { end }
}

// The backslash after a whole address is a separator too, as in "\\10.0.0.5\64bit". But the
// "::ffff:10" of "::ffff:10\x2e0\x2e0\x2e1" isn't whole.
fn goes_on_into_folder(text: [u8], start: Int, found: EscapedAddress) -> Bool {
  mark = text.skip(start, address_bytes)
  if mark == start or text[mark] != '\\' { return false }
  if found.address is some(:v6(_, _)) and address_byte(text, mark) is some(('.', _)) {
    return false
  }

  any at in max(0, mark - max_address_size)..=start { end_of_whole_address(text, at) == mark }
}

// What follows a whole address may only look like an escape, as a known zone does in "fe80::1%31",
// and a port in BIND's "::1#14325".
fn Search.has_attachment(self, start: Int, end: Int) -> Bool {
  mark = end_of_address(@text, start)
  if mark == start { return false }
  match @text[mark] {
    '%' => @end_of_name(mark + 1) >= end
    '#' => @text[mark + 1] != '0' and @text[mark + 1..end].parse_digits(10) is some(1024..=65535)
    else => false
  }
}

// A writer that has escaped part of an address means its other escapes too. So "%5B%3A%3A1" has ::1
// in it, and not 5b::1. But nothing that begins in a control sequence is such an escape.
fn begins_in_escape(text: [u8], start: Int, end: Int) -> Bool {
  if start_of_sequence(text, start, :usual) is not none { return false }
  any mark in max(0, start - max_escape_size)..start {
    read_escape(text, mark).first() is some(escape)
      and start < escape.end < end
      and text[escape.end..end].has(text[mark])
      and read_escaped_address(text, escape.end) is some(later)
      and later.end >= end
  }
}
