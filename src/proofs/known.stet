part of known

proof fn prefixes_sort_first(key: [u8], text: [u8]) {
  require text.starts_with(key)
  claim key <= text
}

proof fn what_sorts_between_shares(key: [u8], between: [u8], text: [u8]) {
  require text.starts_with(key), key <= between, between <= text
  claim between.starts_with(key)

  if key.size > 0 and between.size > 0 and between[0] == key[0] {
    what_sorts_between_shares(key[1..], between[1..], text[1..])
  }
}

proof fn matches_end_characters(known: Known, folded: Str) {
  claim every key: Text {
    if known.is_match(key, folded) { folded.is_boundary(key.size) }
  }
}
