// There are few letters, so that generated names often begin alike. Two share their first byte.
table Letter | text: Str {
  a          | "a"
  b          | "b"
  e_acute    | "é"
  e_grave    | "è"
}

fn spelled(letters: [Letter]) -> Text { letters.map(letter => letter.text).join("") }

test "the search finds what trying every name would" (
  names: List<List<Letter>>,
  letters: List<Letter>,
  refused_size: u8,
) {
  var known = Known()
  for name in names { known.add(spelled(name)) }

  text = spelled(letters)
  expected = names
    .map(name => copy spelled(name).first_bytes(260))
    .filter(name => name != "" and text.starts_with(name) and name.size != refused_size)
    .map(name => name.size)
    .max()
  expect known.longest_at_start(text, size => size != refused_size, max_steps: 261) == expected

  // A search that's cut short never hides less.
  hurried = known.longest_at_start(text, size => size != refused_size, max_steps: each(1, 2, 16))
  expect (hurried else 0) >= (expected else 0)
}

test "a long name is found by its first 260 bytes" {
  var known = Known()
  known.add("b".repeat(261))
  expect known.longest_at_start("b".repeat(260), _ => true) == 260
  expect known.longest_at_start("b".repeat(259), _ => true) is none
}

test "folding keeps every position" (text: Text) {
  expect fold(text).char_list().map(c => c.utf8_size()) == text.char_list().map(c => c.utf8_size())
}

test "a name is known without its case and the spaces around it, and punctuation isn't a name" {
  var known = Known()
  for name in [" JOSÉ ", "-", " "] { known.add(name) }
  expect known.longest_at_start(fold("José left"), _ => true) == 5
  expect known.longest_at_start(each("-", " "), _ => true) is none
}

// These are the letters whose cases don't come in simple pairs, with some that do.
table Oddity  | text: Str {
  ascii       | "a"
  space       | " "
  sharp_s     | "ß"
  big_sharp_s | "ẞ"
  sigma       | "Σ"
  final_sigma | "ς"
  dotless_i   | "ı"
  dotted_i    | "İ"
  ligature    | "ﬁ"
  apart       | "e\u{301}"
}

type Oddities = List<Oddity> where it.size <= 20

test "a name that an earlier release saved gets its other spellings, and a later one lacks none" (
  oddities: Oddities,
) {
  name = "a{oddities.map(oddity => oddity.text).join("")}".trim()
  var earlier = Known(), later = Known()
  earlier.keys.insert(fold(name), Nothing {})
  later.add(name)
  expected = later.keys.all().keys()

  earlier.add_missing_spellings([])
  later.add_missing_spellings([])
  expect earlier.keys.all().keys() == expected
  expect later.keys.all().keys() == expected
  for text in [unicode.upper(name), unicode.lower(name), unicode.nfc(name)] {
    expect earlier.longest_at_start(fold(text), _ => true) == text.size
  }
}

test "so does a long name, of which only the beginning was saved as known" {
  (name, other) = ("한".repeat(40), "글".repeat(40))
  var earlier = Known()
  earlier.keys.insert(key_of(unicode.nfd(name)), Nothing {})
  earlier.add_missing_spellings([unicode.nfd(name), unicode.nfd(other)])
  expect earlier.longest_at_start(name, _ => true) == name.size
  expect earlier.longest_at_start(other, _ => true) is none
}
