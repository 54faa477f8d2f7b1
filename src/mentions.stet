// Finds the internal hosts and email addresses in free text, whether or not a field has had them.
part of domains

// Returns where each ends, by where it begins. A user may overlap the host before it.
pub fn Domains.find_in(self, text: Str) -> Map<Int, Int> {
  if @is_empty() { return Map() }
  if not may_have_escapes(text) { return @find_unescaped(text, _ => false) }

  // A control sequence comes first, so the host in "\033(Bdb.corp.example" doesn't begin at the B.
  blanked = blank_sequences(text, :usual)
  var ends = @find_escaped(blanked)
  if blanked == text { return ends }

  // A sequence that was cut short mustn't hide one from the search, as in "\033(corp.example".
  found = Set.of(ends.values())
  for start, end in @find_escaped(text) {
    if not found.has(end) { ends[start] = max(end, ends.get(start) else end) }
  }

  ends
}

fn Domains.find_escaped(self, text: Str) -> Map<Int, Int> {
  unescaped = unescape(text)
  blanked = blank_sequences(unescaped.text, :unescaped)

  // What follows a "#" is more likely a port or a URL's fragment than an escaped letter, and what
  // follows a backslash is more likely a share's folder.
  ends = @find_unescaped(blanked, at => text[unescaped.starts[at]] is '#' | '\\')
  Map.of_pairs(ends.map((start, end) => (unescaped.starts[start], unescaped.starts[end])))
}

// A host may end at a letter or a digit that `breaks_word` accepts the place of.
fn Domains.find_unescaped(self, text: Str, breaks_word: fn(Int) -> Bool) -> Map<Int, Int> {
  var ends = Map<Int, Int>(), start = 0
  while start < text.size {
    end = end_of_labels(text, start)
    if @end_of_host(text, start, end, breaks_word) is some(host_end) {
      ends[start_of_user(text, start)] = host_end
    }

    start = end + 1
  }

  ends
}

// Returns the end of the labels that are joined by dots from `start` on, which may be none.
fn end_of_labels(text: [u8], start: Int) -> Int {
  var end = text.skip(start, label_bytes)
  while end > start and text[end..] is ['.', next, ..] and label_bytes.has(next) {
    end = text.skip(end + 1, label_bytes)
  }

  end
}

// Returns the end of the last domain in these labels that no letter or digit follows.
fn Domains.end_of_host(
  self,
  text: Str,
  start: Int,
  limit: Int,
  breaks_word: fn(Int) -> Bool,
) -> Int? {
  first_dot = try text.bytes[start..limit].find('.')
  labels = text[start..limit].lower_ascii()
  for size in reverse first_dot + 2..labels.size + 1 {
    if labels.get(size) is some('a'..='z' | '0'..='9') and not breaks_word(start + size) {
      continue
    }

    if @start_of_domain(labels[..size]) is not none { return start + size }
  }

  none
}

// Returns `host` itself if no user comes before it.
fn start_of_user(text: Str, host: Int) -> Int {
  before = text[..host].strip_suffix("@") else return host
  (_, run) = unicode.split_suffix_where(before, c => may_be_in_user(c))
  (_, user) = unicode.split_prefix_where(run, c => not may_begin_user(c))
  if user == "" { host } else { before.size - user.size }
}

// An internal host or email address as it's sent. The user is as it was written. The host has any
// port, and is unescaped unless its spelling keeps an alias.
pub data Mention { user: Str?, host: Text }

// Returns none unless the whole spelling is one, apart from a port that isn't escaped.
pub fn Domains.read_escaped(self, spelling: Str) -> Mention? {
  if @is_empty() { return none }
  Unescaped { text, starts } = unescape(spelling)
  Parts { user, port, .. } = try @read(text)
  if port is some(number) and not spelling.ends_with(":{number}") { return none }

  host_start = if user is some(it) { it.size + 1 } else { 0 }
  written = spelling[starts[host_start]..]
  Mention {
    user: if host_start > 0 { spelling[..starts[host_start - 1]] } else { none },
    host: if @keeps(written) { written } else { text[host_start..] },
  }
}
