const sample_key: Key = [1, 2, 3, 4, 5, 6, 7, 8, 9, 10, 11, 12, 13, 14, 15, 16]

test "an alias leads back to its number" (key: Key, number: u32) {
  expect number_behind(key, alias(key, number)) == number
}

test "other text isn't an alias" {
  text =
    each("", "lusab", "lusab_babad", "lusab-babae", "LUSAB-BABAD", "lusab-babadd", "lusé-babad")
  expect number_behind(sample_key, text) is none
}

test "each key gives a number a different alias" {
  expect Set.of(List.filled_by(200, i => alias([u8(i); 16], 0))).size == 200
}

// If this changes, every reviewer's stand-ins change with it.
test "aliases are the same in every release" {
  expect spell(0x7f00) == "lusab"
  expect alias(sample_key, 1) == "gokul-mafar"
}
