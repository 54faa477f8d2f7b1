// Finds the known names that a text spells another way, such as "bob%40corp", "Red+Kite",
// "R&amp;D", or "José" with its accent as a separate character.
//
// The text can't just be unescaped first. A name may have a "+" or a "%40" of its own, and the "\b"
// of "CORP\bob" is no escape. So each place is read in every way that some name goes on.
import unicode
import ./escapes { Character, may_have_quoting, quoting_marks, read_as_written, read_quoted }
import ./known { Known, fold, max_exact_size, max_key_size }

// Someone who can choose account names could make each search take hundreds of lookups. So once a
// text has cost this much for each byte, the rest of it is taken for a name. Reading one more
// character of a name costs 1.
const max_cost_per_byte = 256
const lookup_cost = 16

// Returns where the longest accepted name ends, for each place where one begins. It may leave out
// the names that are spelled as they're known.
pub fn find_respelled_names(
  text: Str,
  known: Known,
  may_begin: fn(Int) -> Bool,
  accepts: fn(Str, Int, Int) -> Bool,
) -> Map<Int, Int> {
  var ends = Map<Int, Int>()
  if has_one_reading(text) { return ends }

  folded = fold(text)
  others = List.filled_by(text.size, at => other_readings(text, at))
  var walk = Walk { known, budget: max_cost_per_byte * text.size }
  var fork = -1  // the next place that has other readings
  for start in 0..text.size {
    if fork < start {
      fork = start + (others[start..].find_where(readings => readings.size > 0) else break)
    }

    if fork - start > max_key_size or not may_begin(start) { continue }

    walk.look_up(folded[start..fork], fork)
    while walk.attempts.pop() is some(attempt) {
      // Only the beginning of a long name is known, so it may go on to the end.
      if walk.budget < 0 or attempt.size > max_exact_size {
        ends[start] = text.size
        return ends
      }

      if attempt.size == attempt.key.size and accepts(attempt.key, start, attempt.end) {
        ends[start] = max(attempt.end, ends.get(start) else start)
      }

      (_, size) = folded.bytes.decode_char(attempt.end) else continue
      walk.go_on(attempt, folded[attempt.end..attempt.end + size], attempt.end + size)
      for reading in others[attempt.end] { walk.go_on(attempt, reading.folded, reading.end) }
    }
  }

  ends
}

type Walk { known: read Known, budget: Int, attempts: List<Attempt> = [] }

// The text up to `end` has been read as the first `size` bytes of `key`. That's the first key to
// begin that way, and may be the only one.
type Attempt { key: Frozen<Text>, is_only_key: Bool, size: Int, end: Int }

fn Walk.look_up(edit self, beginning: Str, end: Int) {
  @budget -= lookup_cost
  keys = @known.keys_with(beginning, limit: 2)
  key = Frozen.of(keys.first() else return)
  @attempts.push(Attempt { key, is_only_key: keys.size == 1, size: beginning.size, end })
}

fn Walk.go_on(edit self, attempt: Attempt, folded: Str, end: Int) {
  @budget -= 1
  letters = folded.first_bytes(max_key_size - attempt.size)  // A key is cut in the same place.
  if attempt.key[attempt.size..].starts_with(letters) {
    @attempts.push(Attempt { ..attempt, size: attempt.size + letters.size, end })
  } else if not attempt.is_only_key {
    @look_up(attempt.key[..attempt.size] + letters, end)
  }
}

// ## Readings

// What some text may say, and where that text ends.
data Reading { folded: Text, end: Int }

fn has_one_reading(text: Str) -> Bool {
  not may_have_quoting(text)
    and not text.has('+')
    and (text.is_ascii() or unicode.nfc(text) == text)
}

// Returns the ways to read the character at `at`, apart from as it's written.
fn other_readings(text: Str, at: Int) -> List<Reading> {
  if text[at] == '+' { return [Reading { folded: " ", end: at + 1 }] }
  if text.bytes[at..].first_items(2).all(byte => byte < 0x80 and not quoting_marks.has(byte)) {
    return []
  }

  var readings = composed_readings(text, read_as_written(text, at) else return [])
  for escaped in read_quoted(text, at) {
    Character { value, end } = escaped
    readings.push(Reading { folded: fold("{value}"), end })
    if value == '+' { readings.push(Reading { folded: " ", end }) }  // in a URL inside another
    readings.append(composed_readings(text, escaped))
  }

  readings
}

// No real text has more on one letter, according to Unicode's stream-safe format.
const max_accents = 30

// Reads a letter together with its accents, in the form that every name is known in, which is NFC.
fn composed_readings(text: Str, letter: Character) -> List<Reading> {
  var readings = List<Reading>(), letters = "{letter.value}", end = letter.end
  for _ in 0..=max_accents {
    composed = unicode.nfc(letters)
    if composed != letters { readings.push(Reading { folded: fold(composed), end }) }
    if is_accent(letter.value) { break }

    next = read_quoted(text, end).first_where(it => is_accent(it.value))
      else read_as_written(text, end)
      else break
    if not is_accent(next.value) { break }
    letters.push_char(next.value)
    end = next.end
  }

  readings
}

// Some letters of Korean and of Kirat Rai join the one before them, as accents do.
fn is_accent(character: Char) -> Bool {
  character is '\u{1161}'..='\u{11c2}' | '\u{16d67}'..='\u{16d68}'
    or unicode.category(character) is :nonspacing_mark | :spacing_mark | :enclosing_mark
}
