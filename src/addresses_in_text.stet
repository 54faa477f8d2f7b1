// Finds the addresses in free text, whether they're written plainly or have escapes in them.
part of free_text

// ## Written plainly

const address_bytes = ascii_set("0123456789abcdefABCDEF:.")
const max_address_size = 45

fn end_of_address(text: [u8], start: Int) -> Int {
  claim every end: Int {
    if is_address(text, start, end) { end <= result }
  }

  longest = text[start..].first_items(max_address_size).skip(0, address_bytes)
  prove every end: Int {
    if is_address(text, start, end) { end <= start + longest }
  } by {
    if is_address(text, start, end) { addresses_have_only_their_bytes(text[start..end]) }
  }

  for end in reverse start + 3..start + longest + 1 {  // "::" alone is more likely punctuation.
    if is_boundary(text, end) and is_taken_for_address(text[start..end], text, start) { return end }
  }

  start
}

// `candidate` is what the text says from `start` on.
fn is_taken_for_address(candidate: [u8], text: [u8], start: Int) -> Bool {
  if borrows_from_sequence(candidate, text, start) { return false }
  if is_dotted_quad(candidate) { return true }

  // The address in "IPv6:2001:db8::1" doesn't begin at the 6, but the one in "ip2001:db8::1" does
  // begin at the 2.
  may_begin = starts_word(text, start) or candidate.find(':') == 4
  may_begin and addr.parse(candidate) is not none
}

// The address in "\033(B::1" isn't b::1, and the one in "\033(010.0.0.1" isn't 010.0.0.1. But one
// of a usual form takes in the end of a sequence, or "\033[fe80::1" would show a part of it.
fn borrows_from_sequence(candidate: [u8], text: [u8], start: Int) -> Bool {
  claim if result {
    candidate.find(':') != 4
      and addr.parse_spec(candidate) is not some(:v4(_))
      and has_address_after_sequence(candidate, text, start)
  }

  for size in 1..=candidate.first_items(3).skip(0, hex_digits) {
    if text[start..].starts_with(candidate[..size])
        and start_of_sequence(text, start + size, :usual) is not none
        and addr.parse(candidate[size..]) is not none {
      return candidate.find(':') != 4 and addr.parse(candidate) is not some(:v4(_))
    }
  }

  false
}

// This takes "010.000.000.001" too, which isn't a standard address and is hidden as a name.
fn is_dotted_quad(text: [u8]) -> Bool {
  claim if addr.parse_spec(text) is some(:v4(_)) { result }

  proof ip_four_parts(text)
  prove every part in text.parts('.') {
    if parsed_ipv4(text) is not none { part.size <= 3 }
  } by {
    bytes_have_three_digits(part)
  }

  text.split('.').count() == 4
    and text.split('.').all(part => 1 <= part.size <= 3 and part.all(byte => byte.is_digit()))
}

// ## With escapes

// It has no `address` if that's one like "010.0.0.1", which is hidden as a name.
data EscapedAddress { address: Addr?, end: Int }

fn Search.escaped_address(self, start: Int) -> EscapedAddress? {
  found = try read_escaped_address(@text, start)
  if @has_attachment(start, found.end) or begins_in_escape(@text, start, found.end) { return none }
  if goes_on_into_folder(@text, start, found) { return none }

  // What only looks like an address mustn't cost a real one its stand-in, as in "10.0.0.1%2E443".
  if found.address is none and overlaps_plain_address(@text, start, found.end) { return none }
  found
}

// Returns the longest address at `start` that has an escape in it.
fn read_escaped_address(text: [u8], start: Int) -> EscapedAddress? {
  after_plain = text[start..].first_items(max_address_size).skip(0, address_bytes)
  if not escape_marks.has(try text.get(start + after_plain)) or not is_boundary(text, start) {
    return none
  }

  var spelled = List<u8>(), ends: List<Int> = [start]
  while spelled.size < max_address_size
      and address_byte(text, ends[spelled.size]) is some((byte, end)) {
    spelled.push(byte)
    ends.push(end)
  }

  for size in reverse max(3, after_plain + 1)..spelled.size + 1 {
    if is_boundary(text, ends[size]) and is_taken_for_address(spelled[..size], text, start) {
      return EscapedAddress { address: addr.parse(spelled[..size]), end: ends[size] }
    }
  }

  none
}

// Returns the byte of an address that's written or escaped at `at`, and where it ends.
fn address_byte(text: [u8], at: Int) -> (u8, Int)? {
  if address_bytes.has(try text.get(at)) { return (text[at], at + 1) }

  // The backslash before a whole address is a separator, as in "\\64.12.1.9\share". Nobody writes
  // one with a leading zero, so "fe8\060::1" has an escape.
  if text[at..] is ['\\', '1'..='7', ..] and end_of_whole_address(text, at + 1) is not none {
    return none
  }

  Character { value, end } = try read_escape(text, at).first()
  byte = try u8.of(Int(value))
  if address_bytes.has(byte) { (byte, end) } else { none }
}

fn overlaps_plain_address(text: [u8], start: Int, end: Int) -> Bool {
  any at in max(0, start - max_address_size)..end {
    end_of_whole_address(text, at) is some(plain_end) and plain_end > start
  }
}

// Returns none unless a real address is written plainly at `start`.
fn end_of_whole_address(text: [u8], start: Int) -> Int? {
  if not is_boundary(text, start) { return none }
  end = end_of_address(text, start)
  if addr.parse(text[start..end]) is none { none } else { end }
}

// The backslash after a whole address is a separator too, as in "\\10.0.0.5\64bit". But the
// "::ffff:10" of "::ffff:10\x2e0\x2e0\x2e1" isn't whole.
fn goes_on_into_folder(text: [u8], start: Int, found: EscapedAddress) -> Bool {
  mark = text.skip(start, address_bytes)
  if mark == start or text[mark] != '\\' { return false }
  if found.address is some(:v6(_, _)) and address_byte(text, mark) is some(('.', _)) {
    return false
  }

  any at in max(0, mark - max_address_size)..=start { end_of_whole_address(text, at) == mark }
}

// What follows a whole address may only look like an escape, as a known zone does in "fe80::1%31",
// and a port in BIND's "::1#14325".
fn Search.has_attachment(self, start: Int, end: Int) -> Bool {
  mark = end_of_address(@text, start)
  if mark == start { return false }
  match @text[mark] {
    '%' => @end_of_name(mark + 1) >= end
    '#' => @text[mark + 1] != '0' and @text[mark + 1..end].parse_digits(10) is some(1024..=65535)
    else => false
  }
}

// A writer that has escaped part of an address means its other escapes too. So "%5B%3A%3A1" has ::1
// in it, and not 5b::1. But nothing that begins in a control sequence is such an escape.
fn begins_in_escape(text: [u8], start: Int, end: Int) -> Bool {
  if start_of_sequence(text, start, :usual) is not none { return false }
  any mark in max(0, start - max_escape_size)..start {
    read_escape(text, mark).first() is some(escape)
      and start < escape.end < end
      and text[escape.end..end].has(text[mark])
      and read_escaped_address(text, escape.end) is some(later)
      and later.end >= end
  }
}
