// Finds the known names, the addresses and the paths in free text. Finds that overlap are joined
// into one name, so that no part of either is shown.
import addr
import ./known { Known, fold, max_exact_size }
import ./pieces { Piece, split_path }

type Search { text: Str, folded: Str, known: read Known, ordinary_words: read Set<Text> }

// `ordinary_words` has been folded. They're left alone, except in a path.
pub fn split_text(text: Str, known: Known, ordinary_words: Set<Text>) -> List<Piece> {
  folded = fold(text)
  search = Search { text, folded, known, ordinary_words }
  var pieces = List<Piece>(), shown_from = 0, at = 0, is_in_path = false
  while at < text.size {
    end = search.end_of_secret(at, is_in_path)
    if end == at {
      if ends_path.has(text[at]) { is_in_path = false }
      if starts_path(text, at, if shown_from == at { pieces.last() } else { none }) {
        is_in_path = true
      }

      at += 1
      continue
    }

    if shown_from < at { pieces.push(:plain(text[shown_from..at])) }
    pieces.append(split_secret(text[at..end], is_in_path))
    shown_from = end
    at = end
  }

  if shown_from < text.size { pieces.push(:plain(text[shown_from..])) }
  pieces
}

fn split_secret(secret: Str, is_in_path: Bool) -> List<Piece> {
  if not is_in_path and addr.parse(secret) is some(address) { return [:address(address)] }
  split_path(secret)
}

// Returns the end of what has to be hidden from `start` on, which is `start` if there's nothing.
fn Search.end_of_secret(self, start: Int, is_in_path: Bool) -> Int {
  var end = start, at = start
  while at == start or at < end {
    if is_boundary(@text, at) {
      end = max(end, max(@end_of_name(at), end_of_address(@text, at)))
    }

    if is_in_path { end = max(end, end_of_part(@text, at)) }
    if end == at { break }
    at += 1
  }

  end
}

// ## Names

// A name that's shorter than this is found only as a whole word, and not in "3a1f".
const min_inner_name_size = 3

fn Search.end_of_name(self, start: Int) -> Int {
  size = @known.longest_at_start(@folded[start..], size => @is_name(start, start + size)) else 0

  // Only the beginning of such a long name is known, so it may go on to the end.
  if size > max_exact_size { @text.size } else { start + size }
}

fn Search.is_name(self, start: Int, end: Int) -> Bool {
  size = end - start
  if size > max_exact_size { return true }
  if @ordinary_words.has(@folded[start..end]) { return false }
  if size >= min_inner_name_size { return is_boundary(@text, end) }
  starts_word(@text, start) and not is_alphanumeric_at(@text, end)
}

// A name may begin or end anywhere but inside a word or a number. So "alice" is found in
// "alice_old", "alice2" and "aliceBackup", and not in "malice". Only ASCII letters make a word,
// since some scripts don't use spaces.
fn is_boundary(text: [u8], at: Int) -> Bool {
  if at == 0 or at == text.size or follows_escape(text, at) { return true }
  match (text[at - 1], text[at]) {
    (_, 0x80..=0xbf) => false  // inside a character
    ('0'..='9', '0'..='9') => false
    ('a'..='z', 'A'..='Z') => true
    (before, after) => not (before.is_letter() and after.is_letter())
  }
}

fn starts_word(text: [u8], at: Int) -> Bool {
  not is_alphanumeric_at(text, at - 1) or follows_escape(text, at)
}

// Logs often quote text that was escaped, as in "%2Falice" or "\nalice".
fn follows_escape(text: [u8], at: Int) -> Bool {
  if text.get(at) is some(0x80..=0xbf) { return false }
  (at >= 2 and text[at - 2] == '\\' and text[at - 1] is 'n' | 'r' | 't')
    or (at >= 3 and text[at - 3] == '%' and text[at - 2..at].parse_digits(16) is not none)
}

fn is_alphanumeric_at(text: [u8], at: Int) -> Bool {
  text.get(at) is some(byte) and (byte.is_letter() or byte.is_digit())
}

// ## Addresses

const address_bytes = ascii_set("0123456789abcdefABCDEF:.")
const max_address_size = 45

fn end_of_address(text: [u8], start: Int) -> Int {
  longest = text[start..].first_items(max_address_size).skip(0, address_bytes)
  for end in reverse start + 3..start + longest + 1 {  // "::" alone is more likely punctuation.
    if not is_boundary(text, end) { continue }
    candidate = text[start..end]
    if is_dotted_quad(candidate) { return end }

    // The address in "IPv6:2001:db8::1" doesn't begin at the 6.
    if starts_word(text, start) and addr.parse(candidate) is not none { return end }
  }

  start
}

// This takes "010.000.000.001" too, which isn't a standard address and is hidden as a name.
fn is_dotted_quad(text: [u8]) -> Bool {
  text.split('.').count() == 4
    and text.split('.').all(part => 1 <= part.size <= 3 and part.all(byte => byte.is_digit()))
}

// ## Paths

const ends_path = ascii_set(" \t\r\n\"'`,;")
const closing_marks = ascii_set(".:!?)]>}")

// A slash starts a path unless it follows a word that's shown, as in "and/or". `hidden_before` is
// the piece that ends at the slash, if one does.
fn starts_path(text: [u8], at: Int, hidden_before: Piece?) -> Bool {
  if text[at] != '/' { return false }
  match hidden_before {
    none => starts_word(text, at)
    some(:address(_)) => not is_prefix_length(text[at + 1..end_of_part(text, at + 1)])
    some(:name(_) | :endpoint(_) | :plain(_)) => true
  }
}

fn is_prefix_length(text: [u8]) -> Bool { text.parse_digits(10) is some(0..=128) }

// Returns the end of the path's part that begins at `start`, or `start` if none does.
fn end_of_part(text: [u8], start: Int) -> Int {
  if not separates_parts(text[start - 1]) { return start }

  var end = start
  while end < text.size and not separates_parts(text[end]) { end += 1 }
  while end > start and closing_marks.has(text[end - 1]) { end -= 1 }
  end
}

fn separates_parts(byte: u8) -> Bool { byte == '/' or ends_path.has(byte) }
