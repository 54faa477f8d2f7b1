// Where an escape ends, and so where a word may begin. What's written with escapes is tested with
// the names, the addresses and the internal hosts.
import ./free_text { marked }
import ./writers { Writer, escaped }

test "a name or an address is found after what real logs write as an escape" {
  (text, expected) = each(
    (`CORP\x5Calice`, `CORP\x5C‹alice›`),          // nginx
    (`\x2210.0.0.1\x22`, `\x22«10.0.0.1»\x22`),    // nginx
    (`\u003calice\u003e`, `\u003c‹alice›\u003e`),  // Go's JSON
    ("from#01110.0.0.1", "from#011«10.0.0.1»"),    // rsyslog
    ("next=%252Falice", "next=%252F‹alice›"),      // a URL inside another
    ("\u{1b}[32malice", "\u{1b}[32m‹alice›"),      // a colored log
  )
  expect marked(text, ["alice"]) == expected
}

test "what only begins like an escape doesn't break a word" {
  text = each(`\x5malice`, `\u003malice`, `\malice`, "%2malice", "[1malice", "#1231001", `\81001`)
  expect marked(text, ["alice", "1001"]) == text
}

// Expects that each secret is split as it would be alone, after what `write_before` gives for it.
pub fn expect_breaks_words(write_before: fn(Str) -> Text) {
  names: [Str] = ["alice", "Bob", "al", "9001"]
  for secret in names + ["192.168.7.7", "fe80::1", "/srv/plan"] {
    expect marked("x{write_before(secret)}{secret}", names).ends_with(marked(secret, names))
  }
}

test "whatever a writer escapes, what follows is hidden as it would be alone" (character: u8) {
  (writer, is_upper) = (each(Writer.all), each(true, false))
  expect_breaks_words(secret => escaped(character, writer, is_upper, secret))
}
