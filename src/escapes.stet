// Reads the characters that a log has escaped, as in "%2Falice" or "\nalice", or has quoted.

// ## One escape

pub const max_escape_size = 10  // as in "\U0001f600"
pub const escape_marks = ascii_set(`\%#`)
pub const escape_key: u8 = 0x1b  // which begins a control sequence (sequences.stet)

// The number that one escape gives, which is a byte or a code point.
data Code { value: u32, end: Int }

const escape_letters: Str = "abefnrtv"
const control_characters: Str = "\u{7}\u{8}\u{1b}\u{c}\n\r\t\u{b}"
const octal_digits = ascii_set("01234567")

// This is the one list of the escapes.
fn read_code(text: [u8], at: Int) -> Code? {
  match text[at..] {
    ['%', '2', '5', ..] => read_digits(text, at + 3, 2, 16) else read_digits(text, at + 1, 2, 16)
    ['%', ..] => read_digits(text, at + 1, 2, 16)
    ['#', ..] => read_digits(text, at + 1, 3, 8)
    ['\\', 'x', ..] => read_digits(text, at + 2, 2, 16)
    ['\\', 'u', ..] => read_digits(text, at + 2, 4, 16)
    ['\\', 'U', ..] => read_digits(text, at + 2, 8, 16)
    ['\\', '0'..='7', ..] =>
      read_digits(text, at + 1, text[at + 1..].first_items(3).skip(0, octal_digits), 8)
    ['\\', letter, ..] => Code {
      value: control_characters[try escape_letters.find(letter)],
      end: at + 2,
    }
    else => none
  }
}

fn read_digits(text: [u8], at: Int, count: Int, radix: Int) -> Code? {
  digits = try text.slice(at, at + count)
  Code { value: try u32.of(try digits.parse_digits(radix)), end: at + count }
}

// `read_code` takes "%2540" for an "@" that was escaped twice. If it was escaped only once, its
// "%25" is a percent sign, and this returns that second reading of `code`.
fn as_escaped_once(text: [u8], at: Int, code: Code) -> Code? {
  if code.end == at + 5 and text[at] == '%' { Code { value: '%', end: at + 3 } } else { none }
}

// Returns the number that's escaped just before `end`, in either reading.
//
// This decides where words break, so it leaves out one kind of escape: "#" counts only before a
// zero, which covers the control characters that rsyslog writes that way. So "#1011001" is one
// number. Reading forward can afford any digits, since it only counts if it spells a secret.
pub fn escaped_before(text: [u8], end: Int) -> u32? {
  tail = text[..end].last_items(max_escape_size)
  mark = end - tail.size + try tail.find_last_where(byte => escape_marks.has(byte))
  if text[mark] == '#' and text.get(mark + 1) != '0' { return none }

  code = try read_code(text, mark)
  reading = if code.end == end { code } else { try as_escaped_once(text, mark, code) }
  if reading.end == end { reading.value } else { none }
}

// ## What an escape stands for

// A character of some text, and where it ends there.
pub data Character { value: Char, end: Int }

// Returns each character that may be escaped at `at`. "%C3%A9" is "é" in UTF-8, but begins with "Ã"
// in Latin-1, and "%2540" is "@" if it was escaped twice, but begins with "%" if it wasn't.
pub fn read_escape(text: [u8], at: Int) -> List<Character> {
  read_with(text, at, place => read_code(text, place))
}

// `code_at` reads one escape, and a character may take several.
fn read_with(text: [u8], at: Int, code_at: fn(Int) -> Code?) -> List<Character> {
  code = code_at(at) else return []
  var readings = [
    as_character(code),
    as_utf8(code, code_at),
    as_surrogates(code, code_at),
  ].filter_map(reading => reading)
  if as_escaped_once(text, at, code) is some(once) {
    readings.push(Character { value: '%', end: once.end })
  }

  readings
}

fn as_character(code: Code) -> Character? {
  Character { value: try Char.of(code.value), end: code.end }
}

fn as_utf8(first: Code, code_at: fn(Int) -> Code?) -> Character? {
  if first.value is not 0xc2..=0xf4 { return none }
  var bytes: List<u8> = [u8(first.value)], end = first.end
  while bytes.size < 4 {
    next = try code_at(end)
    bytes.push(try u8.of(next.value))
    end = next.end
    if bytes.decode_char(0) is some((value, _)) { return Character { value, end } }
  }

  none
}

fn as_surrogates(high: Code, code_at: fn(Int) -> Code?) -> Character? {
  if high.value is not 0xd800..=0xdbff { return none }
  low = try code_at(high.end)
  if low.value is not 0xdc00..=0xdfff { return none }
  value = 0x10000 + (high.value - 0xd800) * 0x400 + (low.value - 0xdc00)
  as_character(Code { value, end: low.end })
}

// ## Quoting

pub const quoting_marks = ascii_set(`\%#&'`)

// Like `read_escape`, but it also reads "\,", "''", "&amp;", "&#39;" and "\\u00e9". Plain text has
// those too often for anything but a known name to be found through them.
pub fn read_quoted(text: [u8], at: Int) -> List<Character> {
  var readings = read_with(text, at, place => read_quoted_code(text, place))
  match text[at..] {
    ['\'', '\'', ..] => readings.push(Character { value: '\'', end: at + 2 })
    ['\\', mark, ..] if mark is ' '..='~' and not mark.is_letter() and not mark.is_digit() =>
      readings.push(Character { value: Char(mark), end: at + 2 })
    else => {}
  }

  readings
}

pub fn may_have_quoting(text: [u8]) -> Bool {
  text.find_in(escape_marks) is not none or text.contains("''") or (text.has('&') and text.has(';'))
}

fn read_quoted_code(text: [u8], at: Int) -> Code? {
  match text[at..] {
    ['\\', '\\', ..] => read_code(text, at + 1)
    ['&', '#', 'x' | 'X', ..] => read_numbered_entity(text, at + 3, 16)
    ['&', '#', ..] => read_numbered_entity(text, at + 2, 10)
    ['&', ..] => read_named_entity(text, at + 1)
    else => read_code(text, at)
  }
}

pub const hex_digits = ascii_set("0123456789abcdefABCDEF")

fn read_numbered_entity(text: [u8], at: Int, radix: Int) -> Code? {
  end = text.skip(at, hex_digits)
  if text.get(end) != ';' { return none }
  Code { ..try read_digits(text, at, end - at, radix), end: end + 1 }
}

const named_entities: [(Str, u8)] = [
  ("amp;", '&'),
  ("lt;", '<'),
  ("gt;", '>'),
  ("quot;", '"'),
  ("apos;", '\''),
]

fn read_named_entity(text: [u8], at: Int) -> Code? {
  for (name, value) in named_entities {
    if text[at..].first_items(name.size).equals_no_case_ascii(name) {
      return Code { value, end: at + name.size }
    }
  }

  none
}

// ## A text with its escapes read

// `starts` has the place in the original for each byte's character, and then for the end.
pub data Unescaped { text: Text, starts: List<Int> }

pub fn may_have_escapes(text: [u8]) -> Bool {
  text.find_in(escape_marks) is not none or text.has(escape_key)
}

// Reads from left to right, and takes each escape in its longest reading.
pub fn unescape(original: Str) -> Unescaped {
  var text = "", starts = List<Int>(), at = 0
  while read_character(original, at) is some(Character { value, end }) {
    text.push_char(value)
    starts.grow_to(text.size, at)
    at = end
  }

  Unescaped { text, starts: starts + [at] }
}

fn read_character(text: [u8], at: Int) -> Character? {
  if text[at..].starts_with(`\\`) { return Character { value: '\\', end: at + 2 } }
  if escape_marks.has(try text.get(at))
      and read_escape(text, at).max_by(it => it.end) is some(longest) {
    return longest
  }

  read_as_written(text, at)
}

pub fn read_as_written(text: [u8], at: Int) -> Character? {
  (value, size) = try text.decode_char(at)
  Character { value, end: at + size }
}
