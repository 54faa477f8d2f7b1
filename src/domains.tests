test "a domain is labels joined by dots, and the last isn't a number" {
  for text in ["internal", "Corp.Example", "10.in-addr.arpa", "_a.-.1b"] { expect is_domain(text) }
  for text in ["", ".", "a.", ".a", "a..b", "*.a", "a b", "a:1", "a@b", "é.a", "7", "10.0.0.1"] {
    expect not is_domain(text)
  }
}

fn listing(listed: [Text]) -> Domains {
  var domains = Domains()
  domains.list(listed)
  domains
}

test "the store's check refuses a domain that's unlisted" {
  expect listing(["a.b", "C"]).only_grew_from(listing(["c"]))
  expect not listing(["a.b"]).only_grew_from(listing(["c"]))
}

test "it refuses an earlier alias that's no longer kept" {
  var before = listing(["c"])
  before.keep("a.c")

  var grown = copy before, emptied = copy before
  grown.keep("b.c")
  emptied.kept.clear()
  expect grown.only_grew_from(before) and not emptied.only_grew_from(before)
}

fn is_split(name: Str) -> Bool {
  listing(["corp.example", "internal"]).split_names([:name(name)]) is [:internal(_)]
}

test "a name is split only if all of it is an internal host or email address, or that and a port" {
  for name in [
    "corp.example",
    "a.INTERNAL",
    "_a.-.internal:0",
    "a.internal:65535",
    "o'neil+hr@corp.example",
    "_@a.internal:22",
    "7.-@a.internal",
    "Jose\u{301}@a.internal",
    "हिन्दी@a.internal",
    "张伟@a.internal",
  ] {
    expect is_split(name)
  }

  for name in [
    "internal", "bob@internal", "mycorp.example", "corp.examples", "corp.example.", ".corp.example",
    "a..corp.example", "é.corp.example", "corp.example:", "corp.example:022", "corp.example:65536",
    "corp.example:1:2", "[corp.example]", " corp.example", "a.internal,b.internal", "@corp.example",
    ".a@corp.example", "-a@corp.example", "+a@corp.example", "'a@corp.example", "a b@corp.example",
    "a@b@corp.example", "a:b@corp.example", "a%40corp.example", "a.internal@other.example",
  ] {
    expect not is_split(name)
  }
}
