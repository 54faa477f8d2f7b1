// What text hides after a terminal's control sequence.
import ./escapes { expect_breaks_words }
import ./free_text { listed_domains, marked }
import ./writers { Writer, escaped }

type Parameter = u8 where ' ' <= it <= '?'
type Parameters = List<Parameter> where it.size <= 6

fn escape_keys() -> List<Text> {
  Writer.all.map(writer => escaped(0x1b, writer)) + ["\u{1b}", `\\033`]
}

// Returns each sequence that has these parameters, without its escape key.
fn sequences_with(parameters: Str) -> List<Text> {
  List.filled_by('~' - '@' + 1, i => "[{parameters}{Char(u8('@' + i))}")
}

const secrets: [Str] = [
  "alice",
  "al",
  "9001",
  "al%69ce",
  "192.168.7.7",
  "fe80::1",
  "fe80%3A%3A1",
  "/srv/plan",
  "corp.example",
  "bob@db.corp.example",
]

fn marked_secrets(text: Str) -> Text { marked(text, ["alice", "al", "9001"], [], listed_domains) }

test "after any control sequence, a secret is split as it would be alone" (drawn: Parameters) {
  parameters = drawn.map(byte => "{Char(byte)}").join("")
  for sequence in sequences_with(parameters).map(it => "\u{1b}{it}") {
    // A sequence may have a path, an escaped colon or an address, which may go on into the secret.
    is_harmless = not sequence.has('/')
      and not ["%3A", "%253A"].any(colon => sequence.upper_ascii().ends_with(colon))
      and marked_secrets(sequence) == sequence
    for secret in secrets {
      seen = marked_secrets(sequence + secret)
      expect seen.ends_with("›") or seen.ends_with("»")
      if is_harmless { expect seen == sequence + marked_secrets(secret) }
    }
  }
}

test "that holds for each kind of sequence, however its escape key is written" {
  (key, bracket) = (each(escape_keys()), each("(", ")"))
  character_sets = "09azABZ".chars.map(c => "{bracket}{c}")
  for sequence in (sequences_with(each("", "?25", "2 ", "1%")) + character_sets).map(
    it => key + it
  ) {
    for secret in secrets + ["10.0.0.1", "::1", "fd::1", "%3A%3A1"] {
      expect marked_secrets(sequence + secret) == sequence + marked_secrets(secret)
    }
  }
}

test "a secret is hidden whole though its first letter would end a sequence" {
  for secret in ["alice", "10.0.0.1", "fe80::1", "2001:db8::1", "/srv/plan"] {
    for beginning in ["\u{1b}[", "\u{1b}[?", `\033[ `, `\e(`] {
      expect marked_secrets(beginning + secret) == beginning + marked_secrets(secret)
    }
  }

  expect marked_secrets("\u{1b}(corp.example \u{1b}[?a.internal")
    == "\u{1b}(‹corp.example› \u{1b}[?‹a.internal›"
}

test "sequences may overlap, since an escaped key may be among the parameters" {
  sequences = each("\u{1b}[#033[0m", "\u{1b}[#033(0m")
  expect marked_secrets("{sequences}db.internal") == "{sequences}‹db.internal›"
}

test "what only resembles a control sequence doesn't break a word" {
  text = each(`\n(malice)`, "%20[ malice", "\u{1b}((Balice", "\u{1b}[é1malice", "\u{1b}[?25lmalice")
  expect marked_secrets(text) == text
}

// ## A color's code

test "what follows a terminal's control sequence is hidden as it would be alone" (
  numbers: List<u8>,
) {
  escape = if each(true, false) {
    "\u{1b}"
  } else {
    escaped(0x1b, each(Writer.all), each(true, false))
  }

  parameters = numbers.map(number => "{number}").join(";")
  sequence = "{escape}[{parameters}{each("m", "K")}"
  expect_breaks_words(_ => sequence)
}

test "any escape may stand for the key before a color's code" {
  expect marked_secrets(`\u241b[1;32malice`) == `\u241b[1;32m‹alice›`
}
