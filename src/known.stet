// The names that are searched for in free text, whatever their case.
import unicode
import server/store

// A name over `max_exact_size` is kept, and so found, by its first bytes alone.
pub const max_exact_size = 256
const max_key_size = max_exact_size + 4  // The cut can't be inside a character.

data Nothing {}

pub type Known { keys: store.Table<Text, Nothing> = store.Table() }

pub Known is store.Tables

pub fn Known.new() -> Known { Known {} }

pub fn Known.add(edit self, name: Str) {
  // Logs write "-" or "?" for nobody, and hiding those would hide all punctuation.
  if name.bytes.all(byte => byte < 0x80 and not byte.is_letter() and not byte.is_digit()) { return }

  key = copy fold(name.trim()).first_bytes(max_key_size)
  if not @keys.has(key) { @keys.insert(key, Nothing {}) }
}

// Returns the size of the longest name that `folded` starts with, of those whose size is accepted.
//
// Someone who can choose account names could make each search take hundreds of steps. So after
// `max_steps`, it returns the longest size that it hasn't ruled out, which can only hide more.
pub fn Known.longest_at_start(
  self,
  folded: Str,
  accepts: fn(Int) -> Bool,
  max_steps: Size = 16,
) -> Int? {
  var candidate = folded.first_bytes(max_key_size)
  for _ in 0..max_steps {
    // No name that the candidate starts with can sort between this one and the candidate.
    nearest = try @keys.all().through(candidate).reversed().limit(1).keys().first()
    shared = shared_size(candidate, nearest)
    if shared == nearest.size and accepts(shared) { return shared }
    if shared == 0 { return none }
    candidate = candidate.first_bytes(min(shared, nearest.size - 1))
  }

  candidate.size
}

fn shared_size(a: [u8], b: [u8]) -> Int {
  var size = 0
  while size < a.size and size < b.size and a[size] == b[size] { size += 1 }
  size
}

// Lowers the text's case, but leaves the few characters whose size that would change, so that a
// position in the result is the same position in the text.
pub fn fold(text: Str) -> Text {
  var folded = ""
  for c in text.chars {
    lower = unicode.lower_char(c)
    folded.push_char(if lower.utf8_size() == c.utf8_size() { lower } else { c })
  }

  folded
}
