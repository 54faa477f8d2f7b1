// Names that are written plainly. respelled_names.tests has those that aren't.
import unicode

test "a known name is found wherever it isn't part of a longer word" {
  for (text, expected) in [
    ("alice", "‹alice›"),
    ("user=alice, Alice@corp", "user=‹alice›, ‹Alice›@corp"),
    (
      "alice_old alice2 2alice aliceBackup oldAlice",
      "‹alice›_old ‹alice›2 2‹alice› ‹alice›Backup old‹Alice›",
    ),
    (`%2Falice \nalice`, `%2F‹alice› \n‹alice›`),
    ("用户alice登录", "用户‹alice›登录"),
    ("malice alices", "malice alices"),
    ("", ""),
  ] {
    expect marked(text, ["alice"]) == expected
  }

  expect marked("uid 1001, not 10010", ["1001"]) == "uid ‹1001›, not 10010"
  expect marked("用户张伟登录 JOSÉ", ["张伟", "josé"]) == "用户‹张伟›登录 ‹JOSÉ›"
}

test "a short name is found only as a whole word" {
  expect marked("al in 3al1f, al_2", ["al"]) == "‹al› in 3al1f, ‹al›_2"
}

test "the longest name is taken, and names that overlap are hidden together" {
  names: [Str] = ["ann", "ann lee", "lee smith"]
  expect marked("ann leeds, ann lee, ann lee smith", names)
    == "‹ann› leeds, ‹ann lee›, ‹ann lee smith›"
}

test "a very long name hides the rest of the text" {
  (exact, long) = ("x".repeat(256), "y".repeat(1_000))
  expect marked("by {exact} at noon", [exact]) == "by ‹{exact}› at noon"
  expect marked("by {long} at noon", [long]) == "by ‹{long} at noon›"
}

test "an ordinary word is shown, except in a path" {
  expect marked("Log in /var/log", ["log"], ["log"]) == "Log in /‹var›/‹log›"
}

test "a name is found in capitals and in small letters, in any alphabet" {
  (name, text) = each(
    ("Νίκος", "ΝΊΚΟΣ"),
    ("ΝΊΚΟΣ", "νίκος"),
    ("Straße", "STRASSE"),
    ("Işık", "IŞIK"),
    ("İrem", "irem"),
  )
  expect marked(text, [name]) == "‹{text}›"
}

fn expect_found_in_either_case(name: Str) {
  known = knowing([name])
  for text in [copy name, unicode.upper(name), unicode.lower(name), unicode.lower_simple(name)] {
    expect split_text(text, known, Set(), Domains()) == [:name(text)]
  }
}

test "that holds for every letter that has a case, at either end of a name" {
  for code in 0..0x20000 {
    letter = "{Char.of(u32(code)) else continue}"
    if unicode.upper(letter) == unicode.lower(letter) { continue }
    for name in ["{letter}ana", "ana{letter}"] { expect_found_in_either_case(name) }
  }
}
