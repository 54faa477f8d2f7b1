test "a domain is labels joined by dots, and the last isn't a number" {
  for text in ["internal", "Corp.Example", "10.in-addr.arpa", "_a.-.1b"] { expect is_domain(text) }
  for text in ["", ".", "a.", ".a", "a..b", "*.a", "a b", "a:1", "a@b", "é.a", "7", "10.0.0.1"] {
    expect not is_domain(text)
  }
}

fn listing(listed: [Text]) -> Domains {
  var domains = Domains()
  domains.list(listed)
  domains
}

test "the store's check refuses a domain that's unlisted" {
  expect listing(["a.b", "C"]).only_grew_from(listing(["c"]))
  expect not listing(["a.b"]).only_grew_from(listing(["c"]))
}
