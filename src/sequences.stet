// A terminal's control sequences, such as "\033[?25l" and "\033(B". Each is the escape key, a
// bracket and a few more characters, and the last of those isn't part of the word that follows.
import ./escapes { escape_key, escaped_before }

// What has to come before a bracket for it to begin a sequence. The rules differ only over a
// color's code, like "[1;32m", which is distinct enough to be known by less.
pub type Rule =
  // The escape key does, as it is or escaped.
  | usual
  // Before a color's code any other escape will do too, as in "\u241b[32m". This is only for where
  // words break, and so where a name, an address or a path may begin.
  | loose
  // In a text whose escapes have been read, only the key itself does, and only before a color's
  // code. That's how "%1B%5B32m" counts, but only the search for internal hosts and email addresses
  // has such a text.
  | unescaped

fn Rule.accepts(self, text: [u8], bracket: Int, end: Int) -> Bool {
  is_after_key = text.get(bracket - 1) == escape_key
  match self {
    :usual => is_after_key or escaped_before(text, bracket) == u32(escape_key)
    :loose => is_after_key
      or (escaped_before(text, bracket) is some(key)
        and (key == escape_key or is_color(text[bracket..end])))
    :unescaped => is_after_key and is_color(text[bracket..end])
  }
}

fn is_color(code: [u8]) -> Bool {
  code is ['[', .., 'a'..='z' | 'A'..='Z']
    and code[1..code.size - 1].all(byte => byte.is_digit() or byte == ';')
}

// Returns the bracket of the sequence that ends at `end`.
pub fn start_of_sequence(text: [u8], end: Int, rule: Rule) -> Int? {
  bracket = match text[..end] {
    [.., '(' | ')', '0'..='9' | 'a'..='z' | 'A'..='Z'] if rule.accepts(text, end - 2, end) =>
      return end - 2
    [.., '@'..='~'] => try text[..end - 1].find_last_where(byte => byte is not ' '..='?')
    else => return none
  }

  if text[bracket] == '[' and rule.accepts(text, bracket, end) { bracket } else { none }
}

// Returns the text with a space for each byte of a sequence, from its bracket on.
pub fn blank_sequences(text: Str, rule: Rule) -> Text {
  var blanked: List<u8> = copy text.bytes
  for end in 0..=text.size {
    bracket = start_of_sequence(text, end, rule) else continue
    for at in bracket..end { blanked[at] = ' ' }
  }

  blanked.into_text() else panic("a sequence is all ASCII")
}
