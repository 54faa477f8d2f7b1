// Internal hosts and email addresses in text.
import ./free_text { listed_domains, marked, split_text }
import ./known { Known }
import ./pieces { join }
import ./writers { Choice, folder_like, has_word_byte, respelled }

fn split_under_domains(text: Str) -> List<Piece> {
  split_text(text, Known(), Set(), Domains().with_more(listed_domains))
}

table Bit  | text: Str {
  domain   | "Corp.Example"
  short    | "internal"
  host     | ".internal"
  dashed   | "a-b.corp"
  letter   | "s"
  digit    | "7"
  accent   | "é"
  dot      | "."
  at_sign  | "@"
  user     | "x@"
  dash     | "-"
  low_line | "_"
  quote    | "'"
  plus     | "+"
  space    | " "
}

type Bits = List<Bit> where it.size <= 8

// These two follow what README.md and NOTES.md say that a host and an email address are, and
// share no helper with the search.
fn is_model_host(text: Str) -> Bool {
  lower = text.lower_ascii()
  labels = lower.split('.').list()
  labels.size >= 2
    and labels.all(
      label => label != "" and label.bytes.all(it => has_word_byte([it]) or "-_".has(it))
    )
    and listed_domains.any(domain => ".{lower}".ends_with(".{domain}"))
}

fn is_model_email(text: Str) -> Bool {
  (user, after) = text.cut('@')
  is_model_host(after else return false)
    and user != ""
    and not ".-+'".has(user[0])
    and user.replace("é", "e").bytes.all(it => has_word_byte([it]) or "_.-+'".has(it))
}

test "text hides each stretch that's an internal host or email address, and nothing else" (
  bits: Bits,
) {
  text = bits.map(bit => bit.text).join("")
  var expected = List.filled(text.size, false)
  for start in 0..text.size {
    for end in start + 1..=text.size {
      if not text.is_boundary(start) or not text.is_boundary(end) { continue }
      if has_word_byte(text.bytes[end..].first_items(1)) { continue }
      is_in_label = text.get(start - 1) is some(byte) and (has_word_byte([byte]) or "-_".has(byte))
      if is_model_email(text[start..end]) or (is_model_host(text[start..end]) and not is_in_label) {
        for at in start..end { expected[at] = true }
      }
    }
  }

  pieces = split_under_domains(text)
  expect join(pieces) == text
  expect pieces.flat_map(piece => List.filled(join([piece]).size, piece is :name(_))) == expected
}

test "however its characters are written, one is found whole, with its host and @ as usual" (
  user_choices: List<Choice>,
  host_choices: List<Choice>,
) {
  user: Text = each("", "7b", "o'neil+hr", "Jose\u{301}.Ж张𝒜")
  host = (if user == "" { "" } else { "@" }) + each("Corp.Example", "1.f_e-.internal")
  (before, after) = each(("", ""), ("to%3D%27", `\n`), ("<", ".x>"), (`\033[1m`, "%2Dx"))
  written_host = respelled(host, host_choices)
  written_user = respelled(user, user_choices)
  pieces = split_under_domains(before + written_user + written_host + after)
  expect join(pieces) == before + written_user + host + after
  expect join(pieces.filter(piece => piece is :plain(shown) and shown != "@")) == before + after
}

test "whatever a backslash begins, an internal host or email address before it is hidden" {
  folder = folder_like(u8(each(0..128)))
  for secret in ["files.corp.example", "Corp.Example", "bob@db.internal"] {
    expect marked(`\\` + secret + folder, [], [], listed_domains) == `\\` + "‹{secret}›{folder}"
  }
}
