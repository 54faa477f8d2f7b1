// Logs often quote text that was escaped, as in "%2Falice" or "\nalice", or that was colored for a
// terminal. The letters and digits of an escape aren't part of the word that follows it.

pub fn follows_escape(text: [u8], at: Int) -> Bool {
  if text.get(at) is some(0x80..=0xbf) { return false }  // inside a character
  follows_escaped_character(text, at) or follows_control_sequence(text, at)
}

const max_escape_size = 10  // as in "\U0001f600"
const escape_marks = ascii_set(`\%#`)

fn follows_escaped_character(text: [u8], at: Int) -> Bool {
  tail = text[..at].last_items(max_escape_size)
  mark = tail.find_last_where(byte => escape_marks.has(byte)) else return false
  code = tail[mark + 1..]
  match (tail[mark], code.first()) {
    ('\\', some('a' | 'b' | 'e' | 'f' | 'n' | 'r' | 't' | 'v')) => code.size == 1
    ('\\', some('x')) => is_hex(code[1..], 2)
    ('\\', some('u')) => is_hex(code[1..], 4)
    ('\\', some('U')) => is_hex(code[1..], 8)
    ('\\', _) => code.parse_digits(8) is not none
      and (code.size == 3 or (code.size < 3 and text.get(at) is not some('0'..='7')))
    ('#', some('0')) => code.size == 3 and code.parse_digits(8) is not none  // as rsyslog writes
    ('%', _) => is_hex(code, 2) or (code.starts_with("25") and is_hex(code[2..], 2))
    else => false
  }
}

fn is_hex(digits: [u8], size: Int) -> Bool {
  digits.size == size and digits.parse_digits(16) is not none
}

const escape_key: u8 = 0x1b

// One is the escape key, a bracket, some numbers and a letter. The key may be escaped itself, as in
// "\033[1;32m".
fn follows_control_sequence(text: [u8], at: Int) -> Bool {
  if text.get(at - 1) is not some('a'..='z' | 'A'..='Z') { return false }
  bracket =
    text[..at - 1].find_last_where(byte => not byte.is_digit() and byte != ';') else return false
  text[bracket] == '['
    and (text.get(bracket - 1) == escape_key or follows_escaped_character(text, bracket))
}
