import ./pieces { join }
import ./samples { Form, spelled_in }
import ./writers { Choice, Quoting, Writer, escaped, has_word_byte, respelled }

fn knowing(names: [Str]) -> Known {
  var known = Known()
  for name in names { known.add(name) }
  known
}

// Shows each name as ‹name›, and each address as «address».
pub fn marked(
  text: Str,
  names: [Str] = [],
  ordinary_words: [Text] = [],
  domains: [Text] = [],
) -> Text {
  split_text(text, knowing(names), Set.of(ordinary_words), Domains().with_more(domains))
    .map(piece => match piece {
      :plain(shown) => shown
      :name(name) => "‹{name}›"
      :address(address) => "«{address}»"
      :endpoint(addr.Endpoint { address, port }) => "«{address}»:{port}"
      :internal(_) => panic("the search leaves that to `split_names`")
    })
    .join("")
}

pub const listed_domains: List<Text> = ["corp.example", "internal", "a-b.corp"]

// This could be a space and 8.8.8.8, but reading it that way might show part of an address.
test "an address takes in the digits of an escape if it can" {
  expect marked(`%208.8.8.8 %20::1 \\201.2.3.4`) == `%«208.8.8.8» %«20::1» \\«201.2.3.4»`
}

test "addresses are found without being known" {
  for (text, expected) in [
    ("from 10.0.0.1.", "from «10.0.0.1»."),
    ("10.0.0.1:22->10.0.0.2:80", "«10.0.0.1»:22->«10.0.0.2»:80"),
    ("ip10.0.0.1 in 10.0.0.0/8.", "ip«10.0.0.1» in «10.0.0.0»/8."),
    ("[2001:DB8::1]:22 IPv6:2001:db8::2: gone", "[«2001:db8::1»]:22 IPv6:«2001:db8::2»: gone"),
    ("ip2001:db8:1:2:3:4:5:6 toFD00::1", "ip«2001:db8:1:2:3:4:5:6» to«fd00::1»"),
    ("::1 ::ffff:10.0.0.1", "«::1» «::ffff:10.0.0.1»"),
    ("010.000.000.001 10.0.0.1.443", "‹010.000.000.001› ‹10.0.0.1.443›"),
    ("12:30:45 v1.2.3 std::bad a :: b", "12:30:45 v1.2.3 std::bad a :: b"),
  ] {
    expect marked(text) == expected
  }
}

test "every part of a path is hidden, known or not" {
  for (text, expected) in [
    ("can't open /srv/plan.txt: denied", "can't open /‹srv›/‹plan.txt›: denied"),
    ("open('/srv/a',../b) ~/c.", "open('/‹srv›/‹a›',../‹b›) ~/‹c›."),
    ("PATH=/bin:/opt/x", "PATH=/‹bin›:/‹opt›/‹x›"),
    ("http://10.0.0.1:8080/x 10.0.0.1/y", "http://«10.0.0.1»:8080/‹x› «10.0.0.1»/‹y›"),
    ("and/or I/O HTTP/1.1 a / b", "and/or I/O HTTP/1.1 a / b"),
    ("falcon/plan", "‹falcon›/‹plan›"),
    ("/srv/Red Kite/plan, /Red Kite.bak", "/‹srv›/‹Red Kite›/‹plan›, /‹Red Kite.bak›"),
  ] {
    expect marked(text, ["falcon", "Red Kite"]) == expected
  }
}

// These are few, so that generated names and addresses often touch and overlap.
table Token | text: Str {
  ann       | "ann"
  lee       | "Lee"
  accent    | "é"
  digit     | "7"
  address   | "10.0.0.1"
  v6        | "fe80::1"
  space     | " "
  slash     | "/"
  dot       | "."
  dash      | "-"
  escape    | "%2F"
}

fn spelled(tokens: [Token]) -> Text { tokens.map(token => token.text).join("") }

test "no byte of a known name or an address that stands by itself is shown" (
  before: List<Token>,
  secret: List<Token>,
  after: List<Token>,
  others: List<List<Token>>,
) {
  name: Text = each("ann" + spelled(secret).replace("/", " ") + "z", "192.168.7.7", "2001:db8::7")
  var known = if name.starts_with("ann") { knowing([name.upper_ascii()]) } else { Known() }
  for other in others { known.add(spelled(other).replace("/", "")) }

  start = spelled(before).size + 1
  text = "{spelled(before)} {name} {spelled(after)}"
  pieces = split_text(text, known, Set())

  // A respelled address moves what follows it, and then only these marks can be looked for.
  shown = pieces.filter_map(piece => if piece is :plain(part) { part } else { none }).join("|")
  expect not shown.contains("z") and not shown.contains("168") and not shown.contains("db8")
  if join(pieces) != text { return }

  var at = 0
  for piece in pieces {
    end = at + join([piece]).size
    if piece is :plain(_) and name.size <= max_exact_size {
      expect end <= start or at >= start + name.size
    }

    at = end
  }
}

test "an octal escape has all three of its digits, so the address after it is read rightly" (
  character: u8,
  first: u8,
) {
  writer = each(Writer.octal, Writer.rsyslog)
  escape = escaped(character, writer)

  // An escaped digit is part of the address, if that makes one.
  longer = if writer is :octal { addr.parse("{Char(character)}{first}.0.0.1") } else { none }
  expect marked("{escape}{first}.0.0.1") == match longer {
    some(address) => "«{address}»"
    none => "{escape}«{first}.0.0.1»"
  }
}

test "nothing of a text is lost or changed, apart from how its addresses are spelled" (
  text: Text,
  names: List<Text>,
) {
  var known = Known()
  for name in names { known.add(name) }

  pieces = split_text(text, known, Set())
  if not pieces.any(piece => piece is :address(_)) { expect join(pieces) == text }
}

test "an escaped address is read with care for what's around it" {
  for (text, expected) in [
    ("%5B%3A%3A1%5D%3A22 %208%2E8%2E8%2E8", "%5B«::1»%5D%3A22 %20«8.8.8.8»"),
    (`\fe80%3A%3A1 \\10\x2e0\x2e0\x2e1`, `\«fe80::1» \\«10.0.0.1»`),
    ("10.0.0.1%3A80 %3A%3Affff%3A10.0.0.1", "«10.0.0.1»%3A80 «::ffff:10.0.0.1»"),
    ("fe80::1%31 fe80::1%32 ::1#14325", "«fe80::1»%‹31› «fe80::12» «::1»#14325"),
    (`010\x2e0.0.1 10.0.0.1%2E443`, `‹010\x2e0.0.1› «10.0.0.1»%2E443`),
    (`\0600.0.0.1 \0610.0.0.1`, `\060«0.0.0.1» «10.0.0.1»`),
    ("12%3A30%3A45 std%3A%3Abad 1%2E2%2E3", "12%3A30%3A45 std%3A%3Abad 1%2E2%2E3"),
    ("fe80%3A%3A1/64 fe80%3A%3A1/x", "«fe80::1»/64 «fe80::1»/‹x›"),
    ("::%32/8/x %310.0.0.1/8/x", "«::2»/‹8›/‹x› «10.0.0.1»/‹8›/‹x›"),
  ] {
    expect marked(text, ["31"]) == expected
  }
}

// Small groups and runs of zeros give the short spellings, which are the easiest to misread.
type Group = zero | small(u8) | large(u16)

fn address_of(groups: [Group; 8], is_v4: Bool) -> addr.Addr {
  bytes = groups.flat_map(group => match group {
    :zero => List.filled(2, u8(0))
    :small(low) => [0, low]
    :large(both) => copy both.be_bytes()[..]
  })

  addr.from_bytes(bytes.last_items(if is_v4 { 4 } else { 16 })) else panic("it has 4 or 16 bytes")
}

// Such an address is found in place of the longer one that the backslash would make.
fn has_address_beside_backslash(spelling: Str) -> Bool {
  parts = spelling.split('\\').list()
  (parts.size > 1 and parts[0] != "::" and addr.parse(parts[0]) is not none)
    or parts[1..].any(
      part => not part.starts_with("0")
        and any end in 3..=part.size { addr.parse(part[..end]) is not none }
    )
}

test "however its characters are written, an address is found as itself, and nothing around it is" (
  groups: [Group; 8],
  is_v4: Bool,
  choices: List<Choice>,
) {
  address = address_of(groups, is_v4)
  spelling = respelled(each("{address}", "{address}".upper_ascii()), choices)
  if address == :v6(0, 0) { return }  // "::" alone is taken for punctuation.

  // An ending like "#1412" is taken for a port. No real writer escapes a letter that way.
  ending = spelling.cut_last('#').1 else ""
  if ending.starts_with("1") and ending.parse_digits(10) is some(1024..=65535) { return }
  if has_address_beside_backslash(spelling) { return }

  (before, after) = each(("", ""), ("ip=", "&n=1"), ("from ", " left"))
  expect marked(before + spelling + after) == "{before}«{address}»{after}"
}

test "an address is found as itself in a text that one writer has escaped throughout" (
  groups: [Group; 8],
  is_v4: Bool,
  mark: u8,
) {
  address = address_of(groups, is_v4)
  if address == :v6(0, 0) { return }

  choice = Choice { way: :each_byte(each(:url, :url_in_url, :hex, :octal, :json)), is_upper: true }
  around = respelled(" \"[=<"[mark % 5..mark % 5 + 1], [choice])
  spelling = "{address}".char_list().map(c => match c {
    '.' | ':' => choice.write(c, "")
    else => "{c}"
  })

  expect marked(around + spelling.join("") + around) == "{around}«{address}»{around}"
}

// ## URLs

// Each of these is written before or after a host, and has the split that it should get.
table User | text: Str   | split: Str {
  nobody   | ""          | ""
  name     | "bob@"      | "‹bob›@"
  password | "bob:p@ss@" | "‹bob:p@ss›@"
  known    | "Red Kite@" | "‹Red Kite›@"
  domain   | `CORP\bob@` | `‹CORP›\‹bob›@`
  address  | "10.9.9.9@" | "«10.9.9.9»@"
}

table Ending | text: Str         | split: Str {
  nothing    | ""                | ""
  path       | "/a/b?c"          | "/‹a›/‹b?c›"
  query      | "?to=bob@1.2.3.4" | "?‹to=bob@1.2.3.4›"
  fragment   | "#top/a"          | "#‹top›/‹a›"
  sentence   | "). Done"         | "). Done"
  quoted     | `\" left`         | `\" left`
}

test "whatever a URL has around its host, an address there is found as itself" (
  groups: [Group; 8],
  is_v4: Bool,
  form: Form,
  user: User,
  ending: Ending,
) {
  address = address_of(groups, is_v4)
  is_host = match form {
    :brackets | :port(_) => true
    :alone => is_v4
    :zone_in_brackets(_) | :zone_and_port(_, _) => not is_v4
    :prefix_length(_) | :zone(_) | :zone_and_prefix_length(_, _) => false
  }

  if not is_host { return }

  spelling = each("{address}", "{address}".upper_ascii(), "{address}".replace(".", "%2E"))
  host = spelled_in(form, spelling, zone => zone)
  found: Text = match form {
    :port(port) => "«{address}»:{port}"  // `marked` leaves out these brackets.
    else => spelled_in(form, "«{address}»", zone => "‹{zone}›")
  }

  expect marked("(at ssh://{user.text}{host}{ending.text}", ["Red Kite"])
    == "(at ssh://{user.split}{found}{ending.split}"
}

test "a known name across a URL's host leaves only the punctuation, and a port is shown" {
  names: [Str] = ["bob@10.0.0.1", "%2F", "1001"]
  expect marked("ssh://bob@10.0.0.1:1001 x://fe80::1%2F", names)
    == "ssh://‹bob›@«10.0.0.1»:1001 x://«fe80::1»%‹2F›"
}

test "a URL whose host isn't an address is a path like any other" {
  part = each(
    "bob@db.internal",
    "db?to=bob@10.0.0.1",
    "10.0.0.1@db",
    "10.0.0.1%2Fa",
    "10.0.0.1:x",
    "[::1",
  )
  expect marked("ssh://{part}/y") == "ssh://‹{part}›/‹y›"
}

// ## A plain model

// This follows NOTES.md, and tries every stretch of the text. It shares no helper with the search.
table Scrap | text: Str {
  ann       | "ann"
  ann_upper | "ANN"
  lee       | "Lee"
  short     | "z"
  accent    | "é"
  digit     | "7"
  address   | "10.0.0.1"
  v6        | "fe80::1"
  global    | "2001:db8::1"
  space     | " "
  dot       | "."
  colon     | ":"
  percent   | "%2F"
  backslash | `\`
  color     | "\u{1b}[1m"
  slash     | "/"
}

type Scraps = List<Scrap> where it.size <= 10

// Each name is a run of the text's scraps, so that it's there to be found.
data Run { start: u8, length: u8, is_ordinary: Bool }
type Runs = List<Run> where it.size <= 4

// These are all that scraps can spell, apart from a backslash and up to three octal digits.
const fixed_escapes: [Str] = ["%2F", `\a`, `\f`, "\u{1b}[1m"]

fn is_after_escape(text: Str, at: Int) -> Bool {
  before = text.bytes[..at]
  fixed_escapes.any(escape => before.ends_with(escape))
    or (before.cut_last('\\').1 is some(code)
      and 1 <= code.size <= 3
      and code.all(byte => byte is '0'..='7')
      and (code.size == 3 or text.get(at) is not some('0'..='7')))
}

fn breaks_run(text: Str, at: Int) -> Bool {
  if not text.is_boundary(at) { return false }
  if at == 0 or at == text.size or is_after_escape(text, at) { return true }
  (before, after) = (text[at - 1], text[at])
  if before.is_letter() and after.is_letter() { return before >= 'a' and after <= 'Z' }
  not (before.is_digit() and after.is_digit())
}

// Takes out each backslash that's before a space or punctuation. One at the start only counts if
// there's another.
fn unquoted(stretch: [u8]) -> List<u8> {
  var bytes = List<u8>()
  for at, byte in stretch {
    is_quote = byte == '\\' and stretch.get(at + 1) is some(' ' | '.' | ':' | '%')
    if not is_quote or (at == 0 and stretch.count(it => it == '\\') == 1) { bytes.push(byte) }
  }

  bytes
}

fn must_be_hidden(text: Str, start: Int, end: Int, names: [Text]) -> Bool {
  if not breaks_run(text, start) { return false }
  stretch = text.bytes[start..end]
  begins_word = not has_word_byte(text.bytes[..start].last_items(1)) or is_after_escape(text, start)
  if names.any(name => name.bytes.equals_no_case_ascii(unquoted(stretch))) {
    if unquoted(stretch).size > 2 { return breaks_run(text, end) }
    return begins_word and not has_word_byte(text.bytes[end..].first_items(1))
  }

  numbers = stretch.split('.').list()
  is_quad =
    numbers.size == 4 and numbers.all(it => it.size <= 3 and it.parse_digits(10) is not none)
  is_v6 = (begins_word or stretch.find(':') == 4)
    and stretch != "::"
    and addr.parse(stretch) is some(:v6(_, _))
  breaks_run(text, end) and (is_quad or is_v6)
}

test "the search hides what trying every stretch would, and outside a path nothing else" (
  scraps: Scraps,
  runs: Runs,
) {
  var known = Known(), names = List<Text>(), ordinary_words = Set<Text>()
  for run in runs {
    from = scraps.last_items(run.start % 10 + 1).first_items(run.length % 3 + 1)
    name = copy from.map(scrap => scrap.text).join("").trim()
    if name.has('/') or name.has('\\') { continue }  // Only the parts of a path become known.
    known.add(name)
    if run.is_ordinary { ordinary_words.add(name.lower_ascii()) }
    if has_word_byte(name) or not name.is_ascii() { names.push(name) }
  }

  names.retain(name => not ordinary_words.has(name.lower_ascii()))
  text = scraps.map(scrap => scrap.text).join("")
  var expected = List.filled(text.size, false)
  for start in 0..text.size {
    for end in start + 1..=text.size {
      if must_be_hidden(text, start, end, names) {
        for at in start..end { expected[at] = true }
      }
    }
  }

  pieces = split_text(text, known, ordinary_words)
  if join(pieces) != text { return }  // A respelled address moves what follows it.
  hidden = pieces.flat_map(piece => List.filled(join([piece]).size, piece is not :plain(_)))
  for at in 0..text.size {
    // The mark before a host's zone stays, even if it's a byte of some known name.
    if text[at] == '%' and text.bytes[..at].contains("://") and not hidden[at] { continue }

    // So do a quoted name's backslash and a part that's a dot, if it's split as an account is.
    is_in_account = text[at] == '\\' or text.bytes[..at + 1].ends_with(`\.`)
    if is_in_account and not hidden[at] { continue }
    expect hidden[at] == expected[at] or (hidden[at] and text.bytes[..at].has('/'))
  }
}

// ## Internal hosts and email addresses

fn split_under_domains(text: Str) -> List<Piece> {
  split_text(text, Known(), Set(), Domains().with_more(listed_domains))
}

table Bit  | text: Str {
  domain   | "Corp.Example"
  short    | "internal"
  host     | ".internal"
  dashed   | "a-b.corp"
  letter   | "s"
  digit    | "7"
  accent   | "é"
  dot      | "."
  at_sign  | "@"
  user     | "x@"
  dash     | "-"
  low_line | "_"
  quote    | "'"
  plus     | "+"
  space    | " "
}

type Bits = List<Bit> where it.size <= 8

// These two follow what README.md and NOTES.md say that a host and an email address are, and
// share no helper with the search.
fn is_model_host(text: Str) -> Bool {
  lower = text.lower_ascii()
  labels = lower.split('.').list()
  labels.size >= 2
    and labels.all(
      label => label != "" and label.bytes.all(it => has_word_byte([it]) or "-_".has(it))
    )
    and listed_domains.any(domain => ".{lower}".ends_with(".{domain}"))
}

fn is_model_email(text: Str) -> Bool {
  (user, after) = text.cut('@')
  is_model_host(after else return false)
    and user != ""
    and not ".-+'".has(user[0])
    and user.replace("é", "e").bytes.all(it => has_word_byte([it]) or "_.-+'".has(it))
}

test "text hides each stretch that's an internal host or email address, and nothing else" (
  bits: Bits,
) {
  text = bits.map(bit => bit.text).join("")
  var expected = List.filled(text.size, false)
  for start in 0..text.size {
    for end in start + 1..=text.size {
      if not text.is_boundary(start) or not text.is_boundary(end) { continue }
      if has_word_byte(text.bytes[end..].first_items(1)) { continue }
      is_in_label = text.get(start - 1) is some(byte) and (has_word_byte([byte]) or "-_".has(byte))
      if is_model_email(text[start..end]) or (is_model_host(text[start..end]) and not is_in_label) {
        for at in start..end { expected[at] = true }
      }
    }
  }

  pieces = split_under_domains(text)
  expect join(pieces) == text
  expect pieces.flat_map(piece => List.filled(join([piece]).size, piece is :name(_))) == expected
}

test "however its characters are written, one is found whole, with its host and @ as usual" (
  user_choices: List<Choice>,
  host_choices: List<Choice>,
) {
  user: Text = each("", "7b", "o'neil+hr", "Jose\u{301}.Ж张𝒜")
  host = (if user == "" { "" } else { "@" }) + each("Corp.Example", "1.f_e-.internal")
  (before, after) = each(("", ""), ("to%3D%27", `\n`), ("<", ".x>"), (`\033[1m`, "%2Dx"))
  written_host = respelled(host, host_choices)
  written_user = respelled(user, user_choices)
  pieces = split_under_domains(before + written_user + written_host + after)
  expect join(pieces) == before + written_user + host + after
  expect join(pieces.filter(piece => piece is :plain(shown) and shown != "@")) == before + after
}

// ## Windows shares

// Returns a backslash and a folder whose name begins as the character's escape would.
fn folder_like(character: u8) -> Text {
  rest = each("", "bit", "523", `\setup.exe`)
  escaped(character, each(:hex, :octal, :short_octal, :json, :python), false, rest) + rest
}

test "whatever a backslash begins, an internal host or email address before it is hidden" {
  folder = folder_like(u8(each(0..128)))
  for secret in ["files.corp.example", "Corp.Example", "bob@db.internal"] {
    expect marked(`\\` + secret + folder, [], [], listed_domains) == `\\` + "‹{secret}›{folder}"
  }
}

// Each of these may be read as a part of an address or a name, with the backslash after it.
const parent_folders: [Str] = ["", `\`, `C:\logs`, `C:\10`, `C:\1.2.3.`, `C:\fe80:`, `C:\web`]

// Numbers that are also the octal codes of digits, hexadecimal letters, a dot and a colon.
const octal_lookalikes: [Int] = [56, 60, 61, 64, 67, 70, 71, 72, 101, 106, 141, 146]

fn expect_own_stand_in(address: Str, folder: Str) {
  // An escaped digit would join each of these to the address.
  names: [Str] = ["4", "web1", "web4", "54", "5d", "1d", "5 x"]
  for parent in parent_folders {
    seen = marked("{parent}\\{address}{folder}", names)
    expect seen.replace("‹", "").replace("›", "") == "{parent}\\«{address}»{folder}"
  }
}

test "whatever a backslash after a whole address begins, the address is found as itself" {
  folder = folder_like(u8(each(0x20..0x68)))
  for address in ["10.0.0.5", "fe80::1", "2001:db8::", "::ffff:10.0.0.5"] {
    expect_own_stand_in(address, folder)
  }
}

test "so it is whatever the backslash before it begins, and beside another address" (
  rest: [u8; 3],
) {
  for first in octal_lookalikes {
    v4 = "{first}.{rest[0]}.{rest[1]}.{rest[2]}"
    for address in [copy v4, "{first}::f{Int(rest[0]).hex(1)}"] {
      expect_own_stand_in(address, `\share`)
      expect marked("{v4}\\{address}") == "«{v4}»\\«{address}»"
    }
  }
}

test "an address that isn't whole as it's written still has its escapes read" {
  for (text, expected) in [
    (`\061\060.0.0.1\share`, `«10.0.0.1»\share`),
    (`\x66e80::\x31 fe8\060::1`, "«fe80::1» «fe80::1»"),
    (`10%2E0%2E0%2E5\64.1.2.3`, `«10.0.0.5»\«64.1.2.3»`),
    (`10.0.0.\x35 \x3a\x3affff\x3a10.0.0.1`, "«10.0.0.5» «::ffff:10.0.0.1»"),
    (`::ffff:10\x2e0\x2e0\x2e1`, "«::ffff:10.0.0.1»"),
  ] {
    expect marked(text) == expected
  }
}
