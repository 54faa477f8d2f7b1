// The names that are searched for in free text, whatever their case.
part proofs/known

import unicode
import server/store
import ./nothing { Nothing }

// A name over `max_exact_size` is kept, and so found, by its first bytes alone.
pub const max_exact_size = 256
pub const max_key_size = max_exact_size + 4  // The cut can't be inside a character.

pub type Known { keys: store.Table<Text, Nothing> = store.Table() }

pub Known is store.Tables

pub fn Known.new() -> Known { Known {} }

pub fn Known.size(self) -> Size { @keys.size() }

pub fn Known.add(edit self, name: Str) {
  // Long names that begin alike share a key, but their other spellings may be short enough not to.
  if @add_key(name) or name.size > max_exact_size { @add_other_spellings(name) }
}

// Returns true if it's new.
fn Known.add_key(edit self, name: Str) -> Bool {
  // Logs write "-" or "?" for nobody, and hiding those would hide all punctuation.
  if name.bytes.all(byte => byte < 0x80 and not byte.is_letter() and not byte.is_digit()) {
    return false
  }

  key = key_of(name)
  if @keys.has(key) { return false }
  @keys.insert(key, Nothing {})
  true
}

pub fn Known.has(self, name: Str) -> Bool { @keys.has(key_of(name)) }

fn key_of(name: Str) -> Text { fold(name.trim()).first_bytes(max_key_size) }

fn Known.add_other_spellings(edit self, name: Str) {
  for spelling in other_spellings(fold(name.trim())) {
    // allow(may-not-terminate): Respelling again and again soon gives a spelling that's known.
    if @add_key(spelling) { @add_other_spellings(spelling) }
  }
}

// A search compares a letter at a time, but "straße" in capitals is "STRASSE", and "νίκος" is
// "ΝΊΚΟΣ", whose last letter folds to σ. So those spellings are known too. So is each in NFC, since
// that's how a search reads a letter whose accents are separate.
fn other_spellings(folded: Str) -> List<Text> {
  if folded.is_ascii() { return [] }

  // Lowering a capital sigma gives the form that suits its place in the word.
  lower = unicode.lower(folded.replace("σ", "Σ"))
  upper = unicode.upper(folded)
  [upper, lower, unicode.lower_simple(folded), unicode.nfc(folded), unicode.nfc(upper)].filter(
    spelling => fold(spelling) != folded
  )
}

// Earlier releases saved each name without some of its other spellings. A long name's key has too
// little of it, so `long_names` has those in full, among others that aren't known.
pub fn Known.add_missing_spellings(edit self, long_names: [Text]) {
  var spellings = List<Text>()
  @keys.scan_from("", (key, _) => {
    if key.size <= max_exact_size { spellings.append(other_spellings(key)) }
    true
  })

  for spelling in spellings { @add(spelling) }
  for name in long_names {
    if @has(name) { @add_other_spellings(name) }
  }
}

// Returns the size of the longest name that `folded` starts with, of those whose size is accepted.
//
// Someone who can choose account names could make each search take hundreds of steps. So after
// `max_steps`, it returns the longest size that it hasn't ruled out, which can only hide more.
pub fn Known.longest_at_start(
  self,
  folded: Str,
  accepts: fn(Int) -> Bool,
  max_steps: Size = 16,
) -> Int? {
  // It never passes over a name that the text starts with.
  claim every key: Text {
    if @is_match(key, folded) and accepts(key.size) { result is some(size) and size >= key.size }
  }

  proof matches_end_characters(self, folded)
  var candidate = cut_to(folded, max_key_size)
  for _ in 0..max_steps {
    invariant folded.starts_with(candidate)
    invariant every key: Text {
      if @is_match(key, folded) and accepts(key.size) { key.size <= candidate.size }
    }

    // No name that the candidate starts with can sort between this one and the candidate.
    prove every key: Text {
      if candidate.starts_with(key) { key <= candidate }
    } by {
      prefixes_sort_first(key, candidate)
    }

    nearest = try @last_key_through(candidate)
    prove every key: Text {
      if @is_match(key, folded) and accepts(key.size) { nearest.starts_with(key) }
    } by {
      if candidate.starts_with(key) and key <= nearest {
        what_sorts_between_shares(key, nearest, candidate)
      }
    }

    shared = shared_size(candidate, nearest)
    prove every key: Text {
      if @is_match(key, folded) and accepts(key.size) { key.size <= shared }
    }

    if shared == nearest.size and accepts(shared) { return shared }
    if shared == 0 { return none }
    candidate = cut_to(candidate, min(shared, nearest.size - 1))
  }

  candidate.size
}

// Returns the first few keys that begin this way, in order.
pub fn Known.keys_with(self, beginning: Str, limit: Int) -> List<Text> {
  @keys.all().with_prefix(beginning).limit(limit).keys()
}

// This is `first_bytes`, whose own claims don't say that it cuts off as little as it can.
fn cut_to(text: Str, size: Size) -> Str {
  claim text.starts_with(result) and result.size <= size
  claim every at in 0..=size {
    if text.is_boundary(at) { at <= result.size }
  }

  var end = min(size, text.size)
  while not text.is_boundary(end) { end -= 1 }
  text[..end]
}

fn Known.last_key_through(self, text: Str) -> Text? {
  claim if result is some(found) { found <= text }
  claim every key: Text {
    if @keys.row(key) is not none and key <= text { result is some(found) and key <= found }
  }

  @keys.all().through(text).reversed().limit(1).keys().first()
}

fn shared_size(a: [u8], b: [u8]) -> Int {
  claim 0 <= result <= min(a.size, b.size) and a[..result] == b[..result]
  claim result == min(a.size, b.size) or a[result] != b[result]

  var size = 0
  while size < a.size and size < b.size and a[size] == b[size] { size += 1 }
  size
}

// Lowers the text's case, but leaves the few characters whose size that would change, so that a
// position in the result is the same position in the text.
pub fn fold(text: Str) -> Text {
  claim result.size == text.size

  var folded = ""
  for c in text.chars {
    invariant folded.size + _rest.size == text.size

    lower = unicode.lower_char(c)
    folded.push_char(if lower.utf8_size() == c.utf8_size() { lower } else { c })
  }

  folded
}

// ## The rules

// The key is a known name's, and the text starts with it.
pub spec fn Known.is_match(self, key: Str, folded: [u8]) -> Bool {
  0 < key.size <= max_key_size and @keys.row(key) is not none and folded.starts_with(key)
}
