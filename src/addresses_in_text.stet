// Finds the addresses in free text, whether they're written plainly or have escapes in them.
//
// Text can often be read in more than one way, and this is which reading wins. The longest address
// at each place does, since a shorter one might leave a part of it shown. It reads through escapes,
// and takes in the end of one before it, so "%208.8.8.8" has 208.8.8.8. It yields to just three
// rivals, and each has a section below:
//
// 1. A control sequence keeps its end from an address of an unusual form, so "\033(B::1" has ::1.
// 2. An escape keeps its digits from an address with a like escape, so "%5B%3A%3A1" has ::1.
// 3. A plain address keeps a backslash, a known zone or BIND's port next to it from being read as
//    an escape, so "\\64.12.1.9\64bit" has 64.12.1.9. It also wins over an escaped lookalike.
//
// The rivals don't compete with each other, so any one of them is enough. Whatever is found still
// gets one alias along with anything else that overlaps it.
part of free_text

// ## Written plainly

const address_bytes = ascii_set("0123456789abcdefABCDEF:.")
const max_address_size = 45

fn end_of_address(text: [u8], start: Int) -> Int {
  claim every end: Int {
    if is_written_address(text, start, end) { end <= result }
  }

  longest = text[start..].first_items(max_address_size).skip(0, address_bytes)
  prove every end: Int {
    if is_written_address(text, start, end) { end <= start + longest }
  } by {
    if is_written_address(text, start, end) { addresses_have_only_their_bytes(text[start..end]) }
  }

  for end in reverse start + 3..start + longest + 1 {  // "::" alone is more likely punctuation.
    if is_boundary(text, end) and is_taken_for_address(text[start..end], text, start) { return end }
  }

  start
}

// `candidate` is what the text says from `start` on.
fn is_taken_for_address(candidate: [u8], text: [u8], start: Int) -> Bool {
  if yields_to_sequence(candidate, text, start) { return false }
  if is_dotted_quad(candidate) { return true }

  // The address in "IPv6:2001:db8::1" doesn't begin at the 6, but the one in "ip2001:db8::1" does
  // begin at the 2.
  may_begin = starts_word(text, start) or candidate.find(':') == 4
  may_begin and addr.parse(candidate) is not none
}

// This takes "010.000.000.001" too, which isn't a standard address and is hidden as a name.
fn is_dotted_quad(text: [u8]) -> Bool {
  claim if addr.parse_spec(text) is some(:v4(_)) { result }

  proof ip_four_parts(text)
  prove every part in text.parts('.') {
    if parsed_ipv4(text) is not none { part.size <= 3 }
  } by {
    bytes_have_three_digits(part)
  }

  text.split('.').count() == 4
    and text.split('.').all(part => 1 <= part.size <= 3 and part.all(byte => byte.is_digit()))
}

// ## With escapes

// It has no `address` if that's one like "010.0.0.1", which is hidden as a name.
data EscapedAddress { address: Addr?, end: Int }

fn Search.escaped_address(self, start: Int) -> EscapedAddress? {
  found = try read_escaped_address(@text, start)
  if yields_to_like_escape(@text, start, found.end) or @yields_to_plain_address(start, found) {
    return none
  }

  found
}

// Returns the longest address at `start` that has an escape in it.
fn read_escaped_address(text: [u8], start: Int) -> EscapedAddress? {
  after_plain = text[start..].first_items(max_address_size).skip(0, address_bytes)
  if not escape_marks.has(try text.get(start + after_plain)) or not is_boundary(text, start) {
    return none
  }

  var spelled = List<u8>(), ends: List<Int> = [start]
  while spelled.size < max_address_size
      and not is_separator_before_address(text, ends[spelled.size])
      and address_byte(text, ends[spelled.size]) is some((byte, end)) {
    spelled.push(byte)
    ends.push(end)
  }

  for size in reverse max(3, after_plain + 1)..spelled.size + 1 {
    if is_boundary(text, ends[size]) and is_taken_for_address(spelled[..size], text, start) {
      return EscapedAddress { address: addr.parse(spelled[..size]), end: ends[size] }
    }
  }

  none
}

// Returns the byte of an address that's written or escaped at `at`, and where it ends.
fn address_byte(text: [u8], at: Int) -> (u8, Int)? {
  if address_bytes.has(try text.get(at)) { return (text[at], at + 1) }

  Character { value, end } = try read_escape(text, at).first()
  byte = try u8.of(Int(value))
  if address_bytes.has(byte) { (byte, end) } else { none }
}

// ## Rival 1: a control sequence

// The address in "\033(B::1" isn't b::1, and the one in "\033(010.0.0.1" isn't 010.0.0.1. But one
// of a usual form takes in the end of a sequence, or "\033[fe80::1" would show a part of it.
fn yields_to_sequence(candidate: [u8], text: [u8], start: Int) -> Bool {
  claim if result {
    candidate.find(':') != 4
      and addr.parse_spec(candidate) is not some(:v4(_))
      and has_address_after_sequence(candidate, text, start)
  }

  for size in 1..=candidate.first_items(3).skip(0, hex_digits) {
    if text[start..].starts_with(candidate[..size])
        and start_of_sequence(text, start + size, :usual) is not none
        and addr.parse(candidate[size..]) is not none {
      return candidate.find(':') != 4 and addr.parse(candidate) is not some(:v4(_))
    }
  }

  false
}

// ## Rival 2: a like escape

// A writer that has escaped part of an address means its other escapes too. So "%5B%3A%3A1" has ::1
// in it, and not 5b::1. But nothing that begins in a control sequence is such an escape.
fn yields_to_like_escape(text: [u8], start: Int, end: Int) -> Bool {
  if start_of_sequence(text, start, :usual) is not none { return false }
  any mark in max(0, start - max_escape_size)..start {
    read_escape(text, mark).first() is some(escape)
      and start < escape.end < end
      and text[escape.end..end].has(text[mark])
      and read_escaped_address(text, escape.end) is some(later)
      and later.end >= end
  }
}

// ## Rival 3: a plain address

fn Search.yields_to_plain_address(self, start: Int, found: EscapedAddress) -> Bool {
  // What only looks like an address mustn't cost a real one its stand-in, as in "10.0.0.1%2E443".
  if found.address is none and overlaps_whole_address(@text, start, found.end) { return true }

  // The first escape may instead be something that's attached to the address before it.
  mark = @text.skip(start, address_bytes)
  if mark == start { return false }
  match @text[mark] {
    // A zone that's a known name, as in "fe80::1%31".
    '%' => end_of_address(@text, start) == mark and @end_of_name(mark + 1) >= found.end

    // A port, as in BIND's "::1#14325".
    '#' => @text[mark + 1] != '0'
      and @text[mark + 1..found.end].parse_digits(10) is some(1024..=65535)
      and end_of_address(@text, start) == mark

    // A folder after a backslash, as in "\\10.0.0.5\64bit". But in "::ffff:10\x2e0\x2e0\x2e1", the
    // "::ffff:10" is only the beginning of an address that ends with an IPv4 one.
    else => not (found.address is some(:v6(_, _)) and address_byte(@text, mark) is some(('.', _)))
      and any at in max(0, mark - max_address_size)..=start {
        end_of_whole_address(@text, at) == mark
      }
  }
}

// The backslash in "\\64.12.1.9\share" is no escape, so an escaped address stops there, and what
// it has read so far may still be one. Nobody writes an address with a leading zero, so
// "fe8\060::1" does have an escape.
fn is_separator_before_address(text: [u8], at: Int) -> Bool {
  text[at..] is ['\\', '1'..='7', ..] and end_of_whole_address(text, at + 1) is not none
}

fn overlaps_whole_address(text: [u8], start: Int, end: Int) -> Bool {
  any at in max(0, start - max_address_size)..end {
    end_of_whole_address(text, at) is some(whole_end) and whole_end > start
  }
}

// Returns none unless a real address is written plainly at `start`, which "010.0.0.1" isn't.
fn end_of_whole_address(text: [u8], start: Int) -> Int? {
  if not is_boundary(text, start) { return none }
  end = end_of_address(text, start)
  if addr.parse(text[start..end]) is none { none } else { end }
}
