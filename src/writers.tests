// Writes text as the programs that escape or quote it do, for the tests of the search. It shares
// nothing with the code that reads it.

// A way to write one character. `next` is the text that follows it.
pub trait Style { write(self, character: Char, next: Str) -> Text }

// The styles are used in turn, and again if they run out.
pub fn respelled<S: Style>(text: Str, styles: [S]) -> Text {
  if styles.is_empty() { return text }
  var spelling = ""
  for i, character in reverse text.char_list() {
    spelling.insert(0, styles[i % styles.size].write(character, spelling))
  }

  spelling
}

pub fn has_word_byte(text: [u8]) -> Bool { text.any(byte => byte.is_letter() or byte.is_digit()) }

// ## Escapes

// The ways that programs write a character that they don't print as it is.
pub type Writer = url | url_in_url | hex | octal | short_octal | json | python | rsyslog | by_letter

// `next` is the text that follows it.
pub fn escaped(character: u8, writer: Writer, is_upper: Bool = false, next: Str = "") -> Text {
  code = Int(character)
  hex = if is_upper { code.hex(2).upper_ascii() } else { code.hex(2) }
  letter = "\u{7}\u{8}\u{1b}\u{c}\n\r\t\u{b}".bytes.find(character)
  match writer {
    :url => "%{hex}"
    :url_in_url => "%25{hex}"
    :hex => `\x` + hex
    :octal => `\` + code.to_radix(8, 3)
    :short_octal => `\` + code.to_radix(8, if next.get(0) is some('0'..='7') { 3 } else { 1 })
    :json => `\u00` + hex
    :python => `\U000000` + hex
    :rsyslog => "#{(code % 32).to_radix(8, 3)}"  // It escapes only control characters.
    :by_letter => if letter is some(i) { `\` + "abefnrtv"[i..i + 1] } else { " " }
  }
}

// Returns a backslash and a folder whose name begins as the character's escape would.
pub fn folder_like(character: u8) -> Text {
  rest = each("", "bit", "523", `\setup.exe`)
  escaped(character, each(:hex, :octal, :short_octal, :json, :python), false, rest) + rest
}

// A writer chooses for each character whether to escape it, and how.
pub type Way = as_it_is | each_byte(Writer) | latin_1(Writer) | json | python | form | form_in_url
pub data Choice { way: Way, is_upper: Bool }

pub Choice is Style {
  fn write(self, character: Char, next: Str) -> Text {
    (code, plain) = (Int(character), "{character}")
    hex = if @is_upper { code.hex(8).upper_ascii() } else { code.hex(8) }
    match @way {
      :each_byte(:by_letter) => if character == '\t' { `\t` } else { plain }
      :each_byte(:rsyslog) => plain.bytes.map(byte => "#{Int(byte).to_radix(8, 3)}").join("")
      :each_byte(writer) => plain.bytes.map(byte => escaped(byte, writer, @is_upper, next)).join("")
      :latin_1(writer) if code < 256 and writer is not :by_letter | :rsyslog =>
        escaped(u8(code), writer, @is_upper, next)
      :json if code < 0x10000 => `\u` + hex[4..]
      :json => `\u` + (0xd7c0 + (code >> 10)).hex(4) + `\u` + (0xdc00 + (code & 0x3ff)).hex(4)
      :python => `\U` + hex
      :form if character == ' ' => "+"
      :form_in_url if character == ' ' => "%2B"
      else => plain
    }
  }
}

// ## Quoting

// A writer may quote each character in one of these ways, or else escape it or leave it.
pub type Quoting = backslash | twice | entity | number(Numeral) | doubled(Choice) | other(Choice)
pub data Numeral { is_hex: Bool, is_upper: Bool, width: Width }
pub type Width = Int where 0 <= it <= 9

pub Quoting is Style {
  fn write(self, character: Char, next: Str) -> Text {
    (code, plain) = (Int(character), "{character}")
    match self {
      :backslash if character is ' '..='~' and not has_word_byte(plain) => `\` + plain
      :twice if character == '\'' => "''"
      :entity => match character {
        '&' => "&amp;"
        '<' => "&lt;"
        '>' => "&gt;"
        '"' => "&quot;"
        '\'' => "&apos;"
        else => plain
      }
      :number(Numeral { is_hex, is_upper, width }) => {
        entity: Text = if is_hex { "&#x{code.hex(width)};" } else { "&#{code.zero_pad(width)};" }
        if is_upper { entity.upper_ascii() } else { entity }
      }
      :doubled(choice) => choice.write(character, next).replace(`\`, `\\`)
      :other(choice) => choice.write(character, next)
      else => plain
    }
  }
}
