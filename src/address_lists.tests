test "a value that's only nearly a list of addresses isn't one" {
  value = each(
    "",
    "10.0.0.1, unknown",
    "10.0.0.1,",
    "10.0.0.1,,10.0.0.2",
    "10.0.0.1 10.0.0.2",
    " 10.0.0.1",
    "10.0.0.1, 10.0.0.2 ",
    "[::1",
    "::1]",
    "[10.0.0.1]:22",
    "fe80::1%",
    "fe80::1%..",
    "fe80::1%10.0.0.1",
    `fe80::1%a\b`,
  )
  expect split_addresses(value) is none
}

test "what follows a bracket or a zone can't carry a name" {
  value =
    each("[::1]alice", "[::1%a]:alice", "[::1%a]:022", "[::1%a]:65536", "::1%a/alice", "::1%a/129")
  expect split_addresses(value) is none
}
