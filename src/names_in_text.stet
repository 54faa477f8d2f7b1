// Decides where a known name counts as found in free text. known.stet looks up those that are
// written plainly, and respelled_names.stet those that are escaped or quoted.
part of free_text

// ## Written plainly

// A name that's shorter than this is found only as a whole word, and not in "3a1f".
const min_inner_name_size = 3

fn Search.end_of_name(self, start: Int) -> Int {
  claim every end: Int {
    if @is_known_name(start, end) { end <= result }
  }

  size = @known.longest_at_start(@folded[start..], size => @is_name(start, start + size)) else 0

  // Only the beginning of such a long name is known, so it may go on to the end.
  if size > max_exact_size { @text.size } else { start + size }
}

fn Search.is_name(self, start: Int, end: Int) -> Bool {
  end - start > max_exact_size or @is_spelling_of(@folded[start..end], start, end)
}

fn Search.is_spelling_of(self, name: Str, start: Int, end: Int) -> Bool {
  if @ordinary_words.has(name) { return false }
  if name.size >= min_inner_name_size { return is_boundary(@text, end) }
  starts_word(@text, start) and not is_alphanumeric_at(@text, end)
}

// ## Spelled another way

// Returns where each ends, by where it begins.
fn Search.respelled_name_ends(self) -> Map<Int, Int> {
  found = find_respelled_names(
    @text,
    @known,
    start => is_boundary(@text, start),
    // An ordinary word is shown as the config spells it, whichever way that writes its accents.
    (name, start, end) => @is_spelling_of(name, start, end)
      and not @ordinary_words.has(@folded[start..end]),
  )

  var ends = Map<Int, Int>()
  for start, end in found {
    first = if may_begin_with_separator(@text[start..end]) { start + 1 } else { start }
    if first > start and found.get(first) == end { continue }
    if end > @end_of_name(first) { ends[start] = end }
  }

  ends
}

// The backslash in "CORP\_svc" isn't part of the name. The first in "\(ops\)" or "\\u00c9mile" is.
fn may_begin_with_separator(spelling: [u8]) -> Bool {
  rest = spelling.strip_prefix(`\`) else return false
  not rest.starts_with(`\`)
    and every at, byte in rest { byte != '\\' or is_alphanumeric_at(rest, at + 1) }
}
