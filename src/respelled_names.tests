// Names in text that are escaped or quoted, or whose accents are separate.
import ./free_text { listed_domains, marked }
import ./writers { Choice, Quoting, has_word_byte, respelled }

// ## Escapes

test "a name's own escapes and plus signs aren't read as other characters" {
  expect marked("a+b%40c a%2Bb@c a%20b%40c a b@c", ["a+b@c"])
    == "‹a+b%40c› ‹a%2Bb@c› a%20b%40c a b@c"
  expect marked("50%2541 50A", ["50%41"]) == "‹50%2541› 50A"
}

test "a name may begin inside what only looks like an escape" {
  expect marked(`CORP\bob%40corp %2bob%40corp`, ["bob@corp"]) == `CORP\‹bob%40corp› %2‹bob%40corp›`
  expect marked("%62%2b%2b+x", ["b++"]) == "‹%62%2b%2b+›x"
  expect marked("%25%32%35%25%22", ["%25%"]) == "‹%25%32%35%25%›22"
}

test "the rules for words, ordinary words, long names and paths hold in any spelling" {
  long = "é".repeat(200)
  for (text, expected) in [
    ("mali%63e al%69ces al%69ce2", "mali%63e al%69ces ‹al%69ce›2"),
    ("j%6F 3j%6F", "‹j%6F› 3j%6F"),
    ("l%6Fg", "l%6Fg"),
    ("by {long.percent_encode()} at noon", "by ‹{long.percent_encode()} at noon›"),
    ("Red+Kite+Inc", "‹Red+Kite+Inc›"),
    (`al\x69ce/plan /srv/al\x69ce`, `‹al\x69ce›/‹plan› /‹srv›/‹al›\‹x69ce›`),
  ] {
    expect marked(text, ["alice", "jo", "log", long, "Red Kite", "Kite Inc"], ["log"]) == expected
  }
}

test "a search that chosen names make too long hides the rest of the text" {
  text = "q+".repeat(1_000)
  decoys = List.filled_by(100, i => "q ".repeat(i + 1) + "!")
  expect marked(text, decoys.map(decoy => decoy[..])).ends_with("{text[1_000..]}›")
  expect marked(text, [decoys[99]]) == text
}

test "a name of 256 bytes is found exactly, though its escapes make it longer" {
  (name, spelling) = each(("x", "%78"), ("1", `\u0031`), ("é", "%C3%A9"), ("q q.", "q+q."))
  count = 256 / name.size
  expect marked("{spelling.repeat(count)} left", [name.repeat(count)])
    == "‹{spelling.repeat(count)}› left"
}

// Some of these look like escapes themselves, and some make an escape of a backslash before them.
table Glyph | text: Str {
  r         | "r"
  t_upper   | "T"
  digits    | "40"
  at_sign   | "@"
  space     | " "
  tab       | "\t"
  plus      | "+"
  percent   | "%"
  twice     | "%25"
  hash      | "#0"
  accent    | "é"
  cyrillic  | "Ж"
  chinese   | "张"
  emoji     | "😀"
}

type Glyphs = List<Glyph> where it.size <= 12

fn name_of(glyphs: [Glyph]) -> Text { glyphs.map(glyph => glyph.text).join("").trim() }

test "however its characters are written, a name is hidden whole, and nothing around it is" (
  glyphs: Glyphs,
  choices: List<Choice>,
) {
  name = name_of(glyphs)
  if name.is_ascii() and not has_word_byte(name) { return }

  spelling = respelled(name, choices)
  (before, after) = each(("", ""), (`CORP\`, `\n`), ("q=x+", "+x"), ("%22", `\x22`))

  // An escape after a backslash is a doubled one, unless it begins a short name inside a word.
  is_doubled = before == `CORP\` and spelling.starts_with(`\`) and name.size > 2
  (shown, hidden): (Str, Text) = if is_doubled {
    ("CORP", `\` + spelling)
  } else {
    (before, spelling)
  }

  expect marked(before + spelling + after, [unicode.lower(name)]) == "{shown}‹{hidden}›{after}"
}

test "escaped text that only begins like a name is sent as it was written" (
  glyphs: Glyphs,
  choices: List<Choice>,
) {
  text = respelled("{name_of(glyphs)}y", choices)
  expect marked(text, ["{name_of(glyphs)}z"]) == text
}

// ## Accents

// Each row is one letter, in ways that Unicode says are the same.
const same_letters: List<List<Text>> = [
  ["a"],
  [" "],
  ["é", "e\u{301}"],
  ["Å", "A\u{30a}", "\u{212b}"],
  ["ệ", "e\u{323}\u{302}", "e\u{302}\u{323}", "ê\u{323}", "ẹ\u{302}"],
  ["İ", "I\u{307}"],
  ["ǰ", "j\u{30c}"],
  ["が", "か\u{3099}"],
  ["한", "\u{1112}\u{1161}\u{11ab}", "하\u{11ab}"],
  ["\u{958}", "\u{915}\u{93c}"],
]

data Accented { letter: u8, form_in_name: u8, form_in_text: u8 }
type Accenteds = List<Accented> where it.size <= 8

fn form_of(letter: u8, form: u8) -> Text {
  forms = same_letters[letter % same_letters.size]
  forms[form % forms.size]
}

test "a name is hidden however it and the text write each accent, in any case, escaped or not" (
  letters: Accenteds,
  choices: List<Choice>,
) {
  name = letters.map(it => form_of(it.letter, it.form_in_name)).join("").trim()
  text = letters.map(it => form_of(it.letter, it.form_in_text)).join("").trim()
  if name == "" { return }

  spelling = respelled(each(copy text, unicode.upper(text), unicode.lower(text)), choices)
  expect marked("by {spelling}.", [name]) == "by ‹{spelling}›."
}

test "that holds for every character that Unicode can take apart" {
  for code in 0..0x30000 {
    whole = "a{Char.of(u32(code)) else continue}z"
    apart = unicode.nfd(whole)
    if apart == whole { continue }
    expect marked(apart, [whole]) == "‹{apart}›"
    expect marked(whole, [apart]) == "‹{whole}›"
  }
}

test "an ordinary word is shown with its accent separate, too" {
  word = "cafe\u{301}"
  expect marked(word, [word], [word]) == word
  expect marked(word, ["café"], ["café"]) == word
}

test "long names that begin alike are each hidden in a spelling that's shorter" {
  texts = ["1", "2"].map(version => "한".repeat(40) + version)
  names = texts.map(text => unicode.nfd(text))
  for text in texts {
    expect marked("{text} left", [names[0], names[1]]) == "‹{text}› left"
  }
}

// ## Quoting

// Some of these look like quoting themselves.
const quotables: [Str] = ["'", "&", "&amp;", "&#39;", "<>", "\"", ", ", "\t", "7", "é", "😀"]

type Quotables = List<u8> where it.size <= 6

fn quotable_name(picks: [u8]) -> Text {
  "o{picks.map(pick => quotables[pick % quotables.size]).join("")}Neil"
}

test "however its characters are quoted, a name is hidden whole, and nothing around it is" (
  picks: Quotables,
  quotings: List<Quoting>,
) {
  name = quotable_name(picks)
  spelling = respelled(each(copy name, unicode.nfd(name), unicode.upper(name)), quotings)
  (before, after) = each(("", ""), ("''", "''"), ("&quot;", "&#34;"), (`CN=\"`, `\,`))
  expect marked(before + spelling + after, [name]) == "{before}‹{spelling}›{after}"
}

test "a name with so many apostrophes in a row that the search gives up hides the rest of the text" {
  text = "o{"''".repeat(20)}Neil left"
  expect marked(text, ["o{"'".repeat(20)}Neil"]) == "‹{text}›"
}

test "a name is found with a backslash before each character that isn't a letter or a digit" {
  for code in 0x20..0x7f {
    mark = "{Char(u8(code))}"
    text = `ann\` + mark + "lee"
    expect marked(text, ["ann{mark}lee"]) == if has_word_byte(mark) { text } else { "‹{text}›" }
  }
}

test "quoted text that only begins like a name is sent as it was written" (
  picks: Quotables,
  quotings: List<Quoting>,
) {
  text = respelled("{quotable_name(picks)}y", quotings)
  expect marked(text, ["{quotable_name(picks)}z"]) == text
}

test "what only resembles quoting isn't read, and only a name is found through it" {
  text = each(
    "o&#39brien o&#;brien o&apos brien o&#99999999999999999999;brien o'''brien",
    `10\.0\.0\.1 10&#46;0.0.1 10\\x2e0.0.1 corp\.example corp&#46;example corp\\x2eexample`,
  )
  expect marked(text, ["o'brien"], [], listed_domains) == text
}

test "a backslash before a name is part of it only if it's doubled, or the name has another like it" {
  for (text, expected) in [
    (`C:\x\.ssh C:\x\.ss%68`, `C:\x\‹.ssh› C:\x\‹.ss%68›`),
    (`CORP\_svc@corp.example`, `CORP\‹_svc@corp.example›`),
    (`\(ops\) \\x2essh`, `‹\(ops\)› ‹\\x2essh›`),
  ] {
    expect marked(text, [".ssh", "_svc", "(ops)"], [], listed_domains) == expected
  }
}
