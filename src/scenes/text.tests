// What a reviewer gets for free text. free_text.tests and the files that it names try the search
// itself on many more cases.
import server/scenarios { kill }
import ../main {
  Setup, as_seen, expect_seen, field_of, look_up, publish, receive, restart, sample_record, watch,
  with_broker, with_originals,
}

with scenarios

test "text has the same stand-ins as fields do" {
  with_broker(Setup { ordinary_words: ["HOME"] }, () => {
    expect watch("acme") == "OK 1"
    expect publish(sample_record) == "OK 1"
    seen = receive("acme")
    expect as_seen("note", "alice@10.1.2.3 went home with /home/alice/plan.txt.")
      == "{field_of(seen, "user")}@{field_of(seen, "from")} went home with {field_of(seen, "file")}."
  })
}

test "text hides a name from a field that the reviewer never sees, or from the config" {
  with_broker(Setup { names: ["Falcon"] }, () => {
    expect watch("acme") == "OK 1"
    note = as_seen("note", "bob BOB falcon /not/found", others: [("owner", "bob")])
    expect note.words().map(word => look_up(word)).join(", ")
      == `OK "bob", OK "BOB", OK "falcon", OK "/not/found"`
    expect as_seen("note", "carol not found") == "carol not found"
  })
}

// ## Names that are escaped or quoted

test "a name that a web log has escaped gets a stand-in of its own, which outlasts a kill" {
  with_broker(() => {
    expect watch("acme") == "OK 1"
    users = [as_seen("user", "bob@corp.example"), as_seen("user", "Red Kite")]
    seen = as_seen("note", "login=bob%40corp.example&team=Red+Kite&was=RED%20KITE")
    expected = "login=‹bob%40corp.example›&team=‹Red+Kite›&was=‹RED%20KITE›"
    expect with_originals(seen) == expected
    expect not users.any(user => seen.contains(user))

    kill()
    restart()
    expect with_originals(seen) == expected
  })
}

test "each way to escape a letter is a spelling of its own, and other text keeps its escapes" {
  with_broker(() => {
    expect watch("acme") == "OK 1"
    _ = as_seen("user", "José")
    for name in ["Jos%C3%A9", `Jos\u00e9`, `Jos\xC3\xA9`, `Jos\303\251`] {
      expect with_originals(as_seen("note", "{name} left")) == "‹{name}› left"
    }

    for text in ["Jose left", "caf%C3%A9 is 100%25 a+b"] { expect as_seen("note", text) == text }
  })
}

test "an escape with # breaks a word only if it begins with a zero" {
  with_broker(Setup { domains: ["corp.example"] }, () => {
    expect watch("acme") == "OK 1"
    _ = as_seen("user", "1001")
    expect_seen("note", [("#0111001", "#011‹1001›"), ("#1011001", "#1011001")])
  })
}

test "a spelling that an account has had too has that account's stand-in in text" {
  with_broker(() => {
    expect watch("acme") == "OK 1"
    _ = as_seen("user", "José")
    for name in ["Jos%C3%A9", `Jos\u00e9`, `\112os\303\251`] {
      account = as_seen("user", name)
      expect as_seen("note", "{name} left") == "{account} left"
    }
  })
}

test "a name is hidden whether its accent is a separate character or not" {
  (user, name) = each(("José", "Jose\u{301}"), ("Jose\u{301}", "José"))
  with_broker(() => {
    expect watch("acme") == "OK 1"
    _ = as_seen("user", user)
    expect with_originals(as_seen("note", "{name} left")) == "‹{name}› left"
    expect as_seen("note", "Jose left") == "Jose left"
  })
}

test "a name with a backslash or a doubled apostrophe has an alias that outlasts a kill" {
  with_broker(Setup { domains: ["corp.example"] }, () => {
    expect watch("acme") == "OK 1"
    for user in ["Doe, Jane", "o'brien", "Red Kite"] { _ = as_seen("user", user) }
    cases: [(Str, Str)] = [
      (`CN=Doe\, Jane,OU=x`, `CN=‹Doe\, Jane›,OU=x`),
      (`'o\'brien'`, `'‹o\'brien›'`),
      ("'o''brien'", "'‹o''brien›'"),
      (`mail Red\ Kite`, `mail ‹Red\ Kite›`),
      (`cd /home/Red\ Kite`, `cd /‹home›/‹Red›\‹ Kite›`),
    ]
    seen = cases.map(((note, _)) => as_seen("note", note))

    kill()
    restart(Setup { domains: ["corp.example"] })
    expect watch("acme").starts_with("OK ")
    for i, (_, expected) in cases { expect with_originals(seen[i]) == expected }
  })
}

test "a name with HTML's entities or a doubled backslash has an alias, and other text keeps them" {
  with_broker(Setup { domains: ["corp.example"] }, () => {
    expect watch("acme") == "OK 1"
    for user in ["o'brien", "R&D", "José"] { _ = as_seen("user", user) }
    for name in [
      "o&#39;brien",
      "O&#x27;BRIEN",
      "o&apos;brien",
      "R&amp;D",
      "Jos&#233;",
      `Jos\\u00e9`,
    ] {
      expect with_originals(as_seen("note", name)) == "‹{name}›"
    }

    other = `it\'s AT&amp;T, isn''t it`
    expect as_seen("note", other) == other
  })
}

// ## Addresses

test "an address that's escaped gets its usual stand-in" {
  with_broker(() => {
    expect watch("acme") == "OK 1"
    (v6, v4) = (as_seen("from", "2001:db8::1"), as_seen("from", "10.0.0.1"))
    expect as_seen("note", "ip=2001%3Adb8%3A%3A1&via=10%2E0%2E0%2E1") == "ip={v6}&via={v4}"
  })
}

test "text takes any number up to 128 for a prefix length, and an address field only one that fits" {
  with_broker(Setup { domains: ["corp.example"] }, () => {
    expect watch("acme") == "OK 1"
    network = as_seen("from", "10.0.0.0")
    expect_seen("note", [("10.0.0.0/64", "{network}/64"), ("10.0.0.0/129", "{network}/‹129›")])
    expect_seen("from", [("10.0.0.0/64", "{network}/‹64›"), ("10.0.0.0/08", "{network}/‹08›")])
  })
}

test "an address that's the host of a URL gets its usual stand-in" {
  with_broker(() => {
    expect watch("acme") == "OK 1"
    (first, second) = (as_seen("from", "10.0.0.1"), as_seen("from", "10.0.0.2"))
    for (text, expected) in [
      ("http://[2001:db8::1]/y", "http://[{as_seen("from", "2001:db8::1")}]/‹y›"),
      ("ssh://bob:pw@10.0.0.1:22/y", "ssh://‹bob:pw›@{first}:22/‹y›"),
      ("http://10.0.0.2?x=1", "http://{second}?‹x=1›"),
      ("/srv/bob@10.0.0.1", "/‹srv›/‹bob@10.0.0.1›"),
    ] {
      expect with_originals(as_seen("note", text)) == expected
    }
  })
}

test "an address in a share's path gets its own stand-in, and the backslashes stay" {
  with_broker(Setup { domains: ["corp.example"] }, () => {
    expect watch("acme") == "OK 1"
    for (before, address, after) in [
      (`net use \\`, "64.12.1.9", `\share`),
      (`C:\logs\`, "71.2.3.4", `\x`),
      (`\\`, "10.0.0.5", `\64bit`),
      (`\\`, "10.0.0.5", `\061523`),
      ("\u{1b}[\\", "64:ff9b::1", ""),
    ] {
      expect as_seen("note", before + address + after) == before + as_seen("from", address) + after
    }

    expect as_seen("note", `\\127.0.0.1\64bit`) == `\\127.0.0.1\64bit`
    expect as_seen("note", `\061\060.0.0.1`) == as_seen("from", "10.0.0.1")
  })
}

// ## Control sequences

test "what follows a terminal's control sequence is replaced, and the sequence stays" {
  with_broker(Setup { domains: ["corp.example"] }, () => {
    expect watch("acme") == "OK 1"
    _ = as_seen("user", "alice")
    expect_seen("note", [
      ("\u{1b}[?2004halice@web1:~$", "\u{1b}[?2004h‹alice›@web1:~$"),
      (`\033[?25lalice #033[?25lalice`, `\033[?25l‹alice› #033[?25l‹alice›`),
      ("\u{1b}[38:5:196malice", "\u{1b}[38:5:196m‹alice›"),
      ("\u{1b}[2 qalice", "\u{1b}[2 q‹alice›"),
      ("\u{1b}(Balice", "\u{1b}(B‹alice›"),
      ("\u{1b}[alice", "\u{1b}[‹alice›"),
      ("[?25lalice \u{1b}[?25lmalice", "[?25lalice \u{1b}[?25lmalice"),
      ("\u{1b}[?25lfe80::1", "\u{1b}[?25l{as_seen("from", "fe80::1")}"),
      ("\u{1b}[?25h/srv/osprey", "\u{1b}[?25h/‹srv›/‹osprey›"),
      ("\u{1b}[?2004hbob@db.corp.example", "\u{1b}[?2004h‹bob›@‹db›.‹corp›.‹example›"),
    ])
  })
}

test "an address of a usual form takes in a sequence's end, and an internal host doesn't" {
  with_broker(Setup { domains: ["corp.example"] }, () => {
    expect watch("acme") == "OK 1"
    expect_seen("note", [
      ("\u{1b}(110.0.0.1", "\u{1b}({as_seen("from", "110.0.0.1")}"),
      ("\u{1b}(Bdb.corp.example", "\u{1b}(B‹db›.‹corp›.‹example›"),
      ("\u{1b}(db.corp.example", "\u{1b}(d‹b›.‹corp›.‹example›"),
    ])
  })
}

test "a color's code may have its bracket escaped before an internal host, but not before a name" {
  with_broker(Setup { domains: ["corp.example"] }, () => {
    expect watch("acme") == "OK 1"
    _ = as_seen("user", "alice")
    expect_seen("note", [
      ("%1B%5B32mdb.corp.example", "%1B%5B32m‹db›.‹corp›.‹example›"),
      ("%1B%5B32malice", "%1B%5B32malice"),
    ])
  })
}
