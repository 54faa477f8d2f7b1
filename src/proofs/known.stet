part of known

proof fn prefixes_sort_first(key: [u8], text: [u8]) {
  require text.starts_with(key)
  claim key <= text

  less_past(text, key, key.size)
}

proof fn what_sorts_between_shares(key: [u8], between: [u8], text: [u8]) {
  require text.starts_with(key), key <= between, between <= text
  claim between.starts_with(key)

  if key.size > 0 and between.size > 0 and between[0] == key[0] {
    what_sorts_between_shares(key[1..], between[1..], text[1..])
  }
}

proof fn prefix_ends_a_character(key: [u8], text: [u8]) {
  require is_utf8(key), is_utf8(text), text.starts_with(key)
  claim text.is_boundary(key.size)

  if key.size > 0 {
    utf8_rest(key)
    utf8_rest(text)
    prefix_ends_a_character(key[utf8_width(key[0])..], text[utf8_width(key[0])..])
  }
}

proof fn matches_end_characters(known: Known, folded: Str) {
  claim every key: Text {
    if known.is_match(key, folded) { folded.is_boundary(key.size) }
  } by {
    if folded.starts_with(key) { prefix_ends_a_character(key, folded) }
  }
}
