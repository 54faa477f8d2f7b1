// This has the helpers that the tests of the search share, and the tests of paths and of the search
// as a whole. Each other subject is tested beside its code, in names_in_text, respelled_names,
// addresses_in_text, urls, mentions, escapes and sequences.
import ./writers { has_word_byte }

fn knowing(names: [Str]) -> Known {
  var known = Known()
  for name in names { known.add(name) }
  known
}

// Shows each name as ‹name›, and each address as «address».
pub fn marked(
  text: Str,
  names: [Str] = [],
  ordinary_words: [Text] = [],
  domains: [Text] = [],
) -> Text {
  split_text(text, knowing(names), Set.of(ordinary_words), Domains().with_more(domains))
    .map(piece => match piece {
      :plain(shown) => shown
      :name(name) => "‹{name}›"
      :address(address) => "«{address}»"
      :endpoint(addr.Endpoint { address, port }) => "«{address}»:{port}"
      :internal(_) => panic("the search leaves that to `split_names`")
    })
    .join("")
}

pub const listed_domains: List<Text> = ["corp.example", "internal", "a-b.corp"]

// ## Paths

test "every part of a path is hidden, known or not" {
  for (text, expected) in [
    ("can't open /srv/plan.txt: denied", "can't open /‹srv›/‹plan.txt›: denied"),
    ("open('/srv/a',../b) ~/c.", "open('/‹srv›/‹a›',../‹b›) ~/‹c›."),
    ("PATH=/bin:/opt/x", "PATH=/‹bin›:/‹opt›/‹x›"),
    ("http://10.0.0.1:8080/x 10.0.0.1/y", "http://«10.0.0.1»:8080/‹x› «10.0.0.1»/‹y›"),
    ("and/or I/O HTTP/1.1 a / b", "and/or I/O HTTP/1.1 a / b"),
    ("falcon/plan", "‹falcon›/‹plan›"),
    ("/srv/Red Kite/plan, /Red Kite.bak", "/‹srv›/‹Red Kite›/‹plan›, /‹Red Kite.bak›"),
  ] {
    expect marked(text, ["falcon", "Red Kite"]) == expected
  }
}

// ## Any text

// These are few, so that generated names and addresses often touch and overlap.
table Token | text: Str {
  ann       | "ann"
  lee       | "Lee"
  accent    | "é"
  digit     | "7"
  address   | "10.0.0.1"
  v6        | "fe80::1"
  space     | " "
  slash     | "/"
  dot       | "."
  dash      | "-"
  escape    | "%2F"
}

fn spelled(tokens: [Token]) -> Text { tokens.map(token => token.text).join("") }

test "no byte of a known name or an address that stands by itself is shown" (
  before: List<Token>,
  secret: List<Token>,
  after: List<Token>,
  others: List<List<Token>>,
) {
  name: Text = each("ann" + spelled(secret).replace("/", " ") + "z", "192.168.7.7", "2001:db8::7")
  var known = if name.starts_with("ann") { knowing([name.upper_ascii()]) } else { Known() }
  for other in others { known.add(spelled(other).replace("/", "")) }

  start = spelled(before).size + 1
  text = "{spelled(before)} {name} {spelled(after)}"
  pieces = split_text(text, known, Set(), Domains())

  // A respelled address moves what follows it, and then only these marks can be looked for.
  shown = pieces.filter_map(piece => if piece is :plain(part) { part } else { none }).join("|")
  expect not shown.contains("z") and not shown.contains("168") and not shown.contains("db8")
  if join(pieces) != text { return }

  var at = 0
  for piece in pieces {
    end = at + join([piece]).size
    if piece is :plain(_) and name.size <= max_exact_size {
      expect end <= start or at >= start + name.size
    }

    at = end
  }
}

test "nothing of a text is lost or changed, apart from how its addresses are spelled" (
  text: Text,
  names: List<Text>,
) {
  var known = Known()
  for name in names { known.add(name) }

  pieces = split_text(text, known, Set(), Domains())
  if not pieces.any(piece => piece is :address(_)) { expect join(pieces) == text }
}

// ## A plain model

// This follows NOTES.md, and tries every stretch of the text. It shares no helper with the search.
table Scrap | text: Str {
  ann       | "ann"
  ann_upper | "ANN"
  lee       | "Lee"
  short     | "z"
  accent    | "é"
  digit     | "7"
  address   | "10.0.0.1"
  v6        | "fe80::1"
  global    | "2001:db8::1"
  space     | " "
  dot       | "."
  colon     | ":"
  percent   | "%2F"
  backslash | `\`
  color     | "\u{1b}[1m"
  slash     | "/"
}

type Scraps = List<Scrap> where it.size <= 10

// Each name is a run of the text's scraps, so that it's there to be found.
data Run { start: u8, length: u8, is_ordinary: Bool }
type Runs = List<Run> where it.size <= 4

// These are all that scraps can spell, apart from a backslash and up to three octal digits.
const fixed_escapes: [Str] = ["%2F", `\a`, `\f`, "\u{1b}[1m"]

fn is_after_escape(text: Str, at: Int) -> Bool {
  before = text.bytes[..at]
  fixed_escapes.any(escape => before.ends_with(escape))
    or (before.cut_last('\\').1 is some(code)
      and 1 <= code.size <= 3
      and code.all(byte => byte is '0'..='7')
      and (code.size == 3 or text.get(at) is not some('0'..='7')))
}

fn breaks_run(text: Str, at: Int) -> Bool {
  if not text.is_boundary(at) { return false }
  if at == 0 or at == text.size or is_after_escape(text, at) { return true }
  (before, after) = (text[at - 1], text[at])
  if before.is_letter() and after.is_letter() { return before >= 'a' and after <= 'Z' }
  not (before.is_digit() and after.is_digit())
}

// Takes out each backslash that's before a space or punctuation. One at the start only counts if
// there's another.
fn unquoted(stretch: [u8]) -> List<u8> {
  var bytes = List<u8>()
  for at, byte in stretch {
    is_quote = byte == '\\' and stretch.get(at + 1) is some(' ' | '.' | ':' | '%')
    if not is_quote or (at == 0 and stretch.count(it => it == '\\') == 1) { bytes.push(byte) }
  }

  bytes
}

fn must_be_hidden(text: Str, start: Int, end: Int, names: [Text]) -> Bool {
  if not breaks_run(text, start) { return false }
  stretch = text.bytes[start..end]
  begins_word = not has_word_byte(text.bytes[..start].last_items(1)) or is_after_escape(text, start)
  if names.any(name => name.bytes.equals_no_case_ascii(unquoted(stretch))) {
    if unquoted(stretch).size > 2 { return breaks_run(text, end) }
    return begins_word and not has_word_byte(text.bytes[end..].first_items(1))
  }

  numbers = stretch.split('.').list()
  is_quad =
    numbers.size == 4 and numbers.all(it => it.size <= 3 and it.parse_digits(10) is not none)
  is_v6 = (begins_word or stretch.find(':') == 4)
    and stretch != "::"
    and addr.parse(stretch) is some(:v6(_, _))
  breaks_run(text, end) and (is_quad or is_v6)
}

test "the search hides what trying every stretch would, and outside a path nothing else" (
  scraps: Scraps,
  runs: Runs,
) {
  var known = Known(), names = List<Text>(), ordinary_words = Set<Text>()
  for run in runs {
    from = scraps.last_items(run.start % 10 + 1).first_items(run.length % 3 + 1)
    name = copy from.map(scrap => scrap.text).join("").trim()
    if name.has('/') or name.has('\\') { continue }  // Only the parts of a path become known.
    known.add(name)
    if run.is_ordinary { ordinary_words.add(name.lower_ascii()) }
    if has_word_byte(name) or not name.is_ascii() { names.push(name) }
  }

  names.retain(name => not ordinary_words.has(name.lower_ascii()))
  text = scraps.map(scrap => scrap.text).join("")
  var expected = List.filled(text.size, false)
  for start in 0..text.size {
    for end in start + 1..=text.size {
      if must_be_hidden(text, start, end, names) {
        for at in start..end { expected[at] = true }
      }
    }
  }

  pieces = split_text(text, known, ordinary_words, Domains())
  if join(pieces) != text { return }  // A respelled address moves what follows it.
  hidden = pieces.flat_map(piece => List.filled(join([piece]).size, piece is not :plain(_)))
  for at in 0..text.size {
    // The mark before a host's zone stays, even if it's a byte of some known name.
    if text[at] == '%' and text.bytes[..at].contains("://") and not hidden[at] { continue }

    // So do a quoted name's backslash and a part that's a dot, if it's split as an account is.
    is_in_account = text[at] == '\\' or text.bytes[..at + 1].ends_with(`\.`)
    if is_in_account and not hidden[at] { continue }
    expect hidden[at] == expected[at] or (hidden[at] and text.bytes[..at].has('/'))
  }
}
