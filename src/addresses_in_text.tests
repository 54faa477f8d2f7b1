// Addresses in text. sequences.tests has those that follow a control sequence.
import ./samples { Group, address_of }
import ./writers { Choice, Writer, escaped, folder_like, respelled }

// ## Written plainly

test "addresses are found without being known" {
  for (text, expected) in [
    ("from 10.0.0.1.", "from «10.0.0.1»."),
    ("10.0.0.1:22->10.0.0.2:80", "«10.0.0.1»:22->«10.0.0.2»:80"),
    ("ip10.0.0.1 in 10.0.0.0/8.", "ip«10.0.0.1» in «10.0.0.0»/8."),
    ("[2001:DB8::1]:22 IPv6:2001:db8::2: gone", "[«2001:db8::1»]:22 IPv6:«2001:db8::2»: gone"),
    ("ip2001:db8:1:2:3:4:5:6 toFD00::1", "ip«2001:db8:1:2:3:4:5:6» to«fd00::1»"),
    ("::1 ::ffff:10.0.0.1", "«::1» «::ffff:10.0.0.1»"),
    ("010.000.000.001 10.0.0.1.443", "‹010.000.000.001› ‹10.0.0.1.443›"),
    ("12:30:45 v1.2.3 std::bad a :: b", "12:30:45 v1.2.3 std::bad a :: b"),
  ] {
    expect marked(text) == expected
  }
}

// This could be a space and 8.8.8.8, but reading it that way might show part of an address.
test "an address takes in the digits of an escape if it can" {
  expect marked(`%208.8.8.8 %20::1 \\201.2.3.4`) == `%«208.8.8.8» %«20::1» \\«201.2.3.4»`
}

test "an octal escape has all three of its digits, so the address after it is read rightly" (
  character: u8,
  first: u8,
) {
  writer = each(Writer.octal, Writer.rsyslog)
  escape = escaped(character, writer)

  // An escaped digit is part of the address, if that makes one.
  longer = if writer is :octal { addr.parse("{Char(character)}{first}.0.0.1") } else { none }
  expect marked("{escape}{first}.0.0.1") == match longer {
    some(address) => "«{address}»"
    none => "{escape}«{first}.0.0.1»"
  }
}

// ## With escapes

test "an escaped address is read with care for what's around it" {
  for (text, expected) in [
    ("%5B%3A%3A1%5D%3A22 %208%2E8%2E8%2E8", "%5B«::1»%5D%3A22 %20«8.8.8.8»"),
    (`\fe80%3A%3A1 \\10\x2e0\x2e0\x2e1`, `\«fe80::1» \\«10.0.0.1»`),
    ("10.0.0.1%3A80 %3A%3Affff%3A10.0.0.1", "«10.0.0.1»%3A80 «::ffff:10.0.0.1»"),
    ("fe80::1%31 fe80::1%32 ::1#14325", "«fe80::1»%‹31› «fe80::12» «::1»#14325"),
    (`010\x2e0.0.1 10.0.0.1%2E443`, `‹010\x2e0.0.1› «10.0.0.1»%2E443`),
    (`\0600.0.0.1 \0610.0.0.1`, `\060«0.0.0.1» «10.0.0.1»`),
    ("12%3A30%3A45 std%3A%3Abad 1%2E2%2E3", "12%3A30%3A45 std%3A%3Abad 1%2E2%2E3"),
    ("fe80%3A%3A1/64 fe80%3A%3A1/x", "«fe80::1»/64 «fe80::1»/‹x›"),
    ("::%32/8/x %310.0.0.1/8/x", "«::2»/‹8›/‹x› «10.0.0.1»/‹8›/‹x›"),
  ] {
    expect marked(text, ["31"]) == expected
  }
}

// Such an address is found in place of the longer one that the backslash would make.
fn has_address_beside_backslash(spelling: Str) -> Bool {
  parts = spelling.split('\\').list()
  (parts.size > 1 and parts[0] != "::" and addr.parse(parts[0]) is not none)
    or parts[1..].any(
      part => not part.starts_with("0")
        and any end in 3..=part.size { addr.parse(part[..end]) is not none }
    )
}

test "however its characters are written, an address is found as itself, and nothing around it is" (
  groups: [Group; 8],
  is_v4: Bool,
  choices: List<Choice>,
) {
  address = address_of(groups, is_v4)
  spelling = respelled(each("{address}", "{address}".upper_ascii()), choices)
  if address == :v6(0, 0) { return }  // "::" alone is taken for punctuation.

  // An ending like "#1412" is taken for a port. No real writer escapes a letter that way.
  ending = spelling.cut_last('#').1 else ""
  if ending.starts_with("1") and ending.parse_digits(10) is some(1024..=65535) { return }
  if has_address_beside_backslash(spelling) { return }

  (before, after) = each(("", ""), ("ip=", "&n=1"), ("from ", " left"))
  expect marked(before + spelling + after) == "{before}«{address}»{after}"
}

test "an address is found as itself in a text that one writer has escaped throughout" (
  groups: [Group; 8],
  is_v4: Bool,
  mark: u8,
) {
  address = address_of(groups, is_v4)
  if address == :v6(0, 0) { return }

  choice = Choice { way: :each_byte(each(:url, :url_in_url, :hex, :octal, :json)), is_upper: true }
  around = respelled(" \"[=<"[mark % 5..mark % 5 + 1], [choice])
  spelling = "{address}".char_list().map(c => match c {
    '.' | ':' => choice.write(c, "")
    else => "{c}"
  })

  expect marked(around + spelling.join("") + around) == "{around}«{address}»{around}"
}

// ## Beside a backslash

// Each of these may be read as a part of an address or a name, with the backslash after it.
const parent_folders: [Str] = ["", `\`, `C:\logs`, `C:\10`, `C:\1.2.3.`, `C:\fe80:`, `C:\web`]

// Numbers that are also the octal codes of digits, hexadecimal letters, a dot and a colon.
const octal_lookalikes: [Int] = [56, 60, 61, 64, 67, 70, 71, 72, 101, 106, 141, 146]

fn expect_own_stand_in(address: Str, folder: Str) {
  // An escaped digit would join each of these to the address.
  names: [Str] = ["4", "web1", "web4", "54", "5d", "1d", "5 x"]
  for parent in parent_folders {
    seen = marked("{parent}\\{address}{folder}", names)
    expect seen.replace("‹", "").replace("›", "") == "{parent}\\«{address}»{folder}"
  }
}

test "whatever a backslash after a whole address begins, the address is found as itself" {
  folder = folder_like(u8(each(0x20..0x68)))
  for address in ["10.0.0.5", "fe80::1", "2001:db8::", "::ffff:10.0.0.5"] {
    expect_own_stand_in(address, folder)
  }
}

test "so it is whatever the backslash before it begins, and beside another address" (
  rest: [u8; 3],
) {
  for first in octal_lookalikes {
    v4 = "{first}.{rest[0]}.{rest[1]}.{rest[2]}"
    for address in [copy v4, "{first}::f{Int(rest[0]).hex(1)}"] {
      expect_own_stand_in(address, `\share`)
      expect marked("{v4}\\{address}") == "«{v4}»\\«{address}»"
    }
  }
}

test "an address that isn't whole as it's written still has its escapes read" {
  for (text, expected) in [
    (`\061\060.0.0.1\share`, `«10.0.0.1»\share`),
    (`\x66e80::\x31 fe8\060::1`, "«fe80::1» «fe80::1»"),
    (`10%2E0%2E0%2E5\64.1.2.3`, `«10.0.0.5»\«64.1.2.3»`),
    (`10.0.0.\x35 \x3a\x3affff\x3a10.0.0.1`, "«10.0.0.5» «::ffff:10.0.0.1»"),
    (`::ffff:10\x2e0\x2e0\x2e1`, "«::ffff:10.0.0.1»"),
  ] {
    expect marked(text) == expected
  }
}
