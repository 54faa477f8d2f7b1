// Finds the internal hosts and email addresses in free text, whether or not a field has had them.
part of domains

// Returns where each ends, by where it begins. A user may overlap the host before it.
pub fn Domains.find_in(self, text: Str) -> Map<Int, Int> {
  var ends = Map<Int, Int>()
  if @is_empty() { return ends }

  var start = 0
  while start < text.size {
    end = end_of_labels(text, start)
    if @end_of_host(text, start, end) is some(host_end) {
      ends[start_of_user(text, start)] = host_end
    }

    start = end + 1
  }

  ends
}

// Returns the end of the labels that are joined by dots from `start` on, which may be none.
fn end_of_labels(text: [u8], start: Int) -> Int {
  var end = text.skip(start, label_bytes)
  while end > start and text[end..] is ['.', next, ..] and label_bytes.has(next) {
    end = text.skip(end + 1, label_bytes)
  }

  end
}

// Returns the end of the last domain in these labels that no letter or digit follows.
fn Domains.end_of_host(self, text: Str, start: Int, limit: Int) -> Int? {
  first_dot = try text.bytes[start..limit].find('.')
  labels = text[start..limit].lower_ascii()
  for size in reverse first_dot + 2..labels.size + 1 {
    if labels.get(size) is some('a'..='z' | '0'..='9') { continue }
    if @start_of_domain(labels[..size]) is not none { return start + size }
  }

  none
}

// Returns `host` itself if no user comes before it.
fn start_of_user(text: Str, host: Int) -> Int {
  before = text[..host].strip_suffix("@") else return host
  (_, run) = unicode.split_suffix_where(before, c => may_be_in_user(c))
  (_, user) = unicode.split_prefix_where(run, c => not may_begin_user(c))
  if user == "" { host } else { before.size - user.size }
}
