// Internal hosts and email addresses.
import server/scenarios { kill, power_loss, start, write_file }
import ../main {
  Setup, as_seen, expect_seen, field_of, json_reply, look_up, replay, restart, usual_domains, watch,
  with_broker, with_originals,
}

with scenarios

// ## In fields

test "an internal host has an alias for each label, and looks up whole, even after a kill" {
  with_broker(Setup { domains: usual_domains }, () => {
    expect watch("acme") == "OK 1"
    seen = as_seen("from", "DB1.EU.Corp.Example:5432")
    expect with_originals(seen) == "‹db1›.‹eu›.‹corp›.‹example›:5432"
    expect look_up(seen) == json_reply("db1.eu.corp.example:5432")

    kill()
    restart(Setup { domains: usual_domains })
    expect watch("acme").starts_with("OK ")
    expect look_up(seen) == json_reply("db1.eu.corp.example:5432")
    expect_seen("note", [("db1 in eu is an example", "‹db1› in ‹eu› is an example")])
    expect_seen("from", [("www.other.example", "‹www.other.example›")])
  })
}

test "an internal email address has its account's stand-in and its host's, in a path too" {
  with_broker(Setup { domains: usual_domains, ordinary_words: ["mail"] }, () => {
    expect watch("acme") == "OK 1"
    seen = as_seen("user", "Bob@CORP.example")
    expect with_originals(seen) == "‹Bob›@‹corp›.‹example›"
    expect look_up(seen) == json_reply("Bob@corp.example")
    expect_seen("note", [("Bob is here", "‹Bob› is here")])
    expect_seen(each("file", "note"), [
      ("/mail/Bob@corp.example", "/‹mail›/‹Bob›@‹corp›.‹example›"),
      ("/old/db1.corp.example.tar", "/‹old›/‹db1.corp.example.tar›"),
    ])
  })
}

test "a user that spells an address or a host gets that account's stand-in, and so does a zone" {
  with_broker(Setup { domains: usual_domains }, () => {
    expect watch("acme") == "OK 1"
    host = as_seen("from", "corp.example")
    for user in ["10.0.0.1", "a.internal"] {
      seen = as_seen("user", "{user}@corp.example")
      expect seen == "{as_seen("user", user)}@{host}"
      expect look_up(seen) == json_reply("{user}@corp.example")
    }

    seen = as_seen("from", "fe80::1%corp.example")
    expect seen == "{as_seen("from", "fe80::1")}%{host}"
    expect look_up(seen) == json_reply("fe80::1%corp.example")
  })
}

test "the config's names make a user and the labels before the longest domain known" {
  with_broker(() => {
    restart(Setup { domains: ["example", "EU.corp.example"], names: ["ann@db.eu.corp.example"] })
    expect watch("acme").starts_with("OK ")
    expect_seen("note", [("ann db eu corp example", "‹ann› ‹db› eu corp example")])
  })
}

// ## In text

test "text hides an internal host or email address that no field has had, and learns nothing" {
  with_broker(Setup { domains: usual_domains }, () => {
    expect watch("acme") == "OK 1"
    expect_seen("note", [
      (
        "to=<carol@corp.example>, relay=vault.corp.example.",
        "to=<‹carol›@‹corp›.‹example›>, relay=‹vault›.‹corp›.‹example›.",
      ),
      ("carol opened the vault", "carol opened the vault"),
      (
        "ip-10-1-2-3.ec2.internal had an internal error",
        "‹ip-10-1-2-3›.‹ec2›.‹internal› had an internal error",
      ),
      ("'o'neil+hr@corp.example'", "'‹o'neil+hr›@‹corp›.‹example›'"),
      ("José@corp.example", "‹José›@‹corp›.‹example›"),
    ])
  })
}

test "only a name or an address that reaches outside one makes a difference to it" {
  with_broker(Setup { domains: usual_domains, ordinary_words: ["mail"] }, () => {
    expect watch("acme") == "OK 1"
    for user in ["Red Kite", "mail", "Bob@CORP.example", "db1.eu.corp.example", "1001"] {
      _ = as_seen("user", user)
    }

    others = "mycorp.example corp.examples ann@other.example"
    expect_seen("note", [
      ("Bob is Bob@corp.example", "‹Bob› is ‹Bob›@‹corp›.‹example›"),
      ("db2.eu.corp.example", "‹db2›.‹eu›.‹corp›.‹example›"),
      ("mail for mail.corp.example", "mail for ‹mail›.‹corp›.‹example›"),
      ("corp.example.evil.net", "‹corp›.‹example›.evil.net"),
      (others, others),
      ("Red Kite.corp.example", "‹Red Kite.corp.example›"),
      ("10.0.0.1.internal", "‹10›.‹0›.‹0›.‹1›.‹internal›"),
      ("fe80::1.internal", "‹fe80::1.internal›"),
      ("a@b.internal+c@d.internal", "‹a@b.internal+c@d.internal›"),
      ("a.internal:22 a.internal:1001", "‹a›.‹internal›:22 ‹a›.‹internal›:‹1001›"),
      ("/home/o'neil@a.internal:1001.", "/‹home›/‹o'neil›@‹a›.‹internal›:1001."),
    ])
  })
}

test "an escaped host or @ is sent as usual, and an escaped user is a spelling of its own" {
  with_broker(Setup { domains: usual_domains }, () => {
    expect watch("acme") == "OK 1"
    expect_seen("note", [
      ("to%3Dfrank%40corp%2Eexample", "to%3D‹frank›@‹corp›.‹example›"),
      ("Jos%C3%A9%40corp.example", "‹Jos%C3%A9›@‹corp›.‹example›"),
      (`\nJos\u00e9\u0040V\x41ULT.internal\n`, `\n‹Jos\u00e9›@‹vault›.‹internal›\n`),
      ("%27bob%2540a.internal%27", "%27‹bob›@‹a›.‹internal›%27"),
      ("corp.example%73 my%63orp.example", "corp.example%73 my%63orp.example"),
      (`\\files.internal\share`, `\\‹files›.‹internal›\share`),
      ("ns.internal#14325", "‹ns›.‹internal›#14325"),
      (
        "\u{1b}[1;32mdb.internal\u{1b}[0m[a.internal]",
        "\u{1b}[1;32m‹db›.‹internal›\u{1b}[0m[‹a›.‹internal›]",
      ),
      (`\033[32mann@a.internal`, `\033[32m‹ann›@‹a›.‹internal›`),
    ])

    seen = as_seen("note", "Jos%C3%A9%40corp.example")
    expect look_up(seen) == json_reply("Jos%C3%A9@corp.example")

    for user in ["Red Kite", "bob"] { _ = as_seen("user", user) }
    expect_seen("note", [
      (`Red Kite\x2ecorp.example`, `‹Red Kite\x2ecorp.example›`),
      (`CORP\bob%40corp.example`, `CORP\‹bob›@‹corp›.‹example›`),
    ])
  })
}

test "a share's internal host is hidden, even if its folder begins like an escape" {
  with_broker(Setup { domains: ["corp.example"] }, () => {
    expect watch("acme") == "OK 1"
    expect_seen("note", [
      (`\\files.corp.example\x64\setup.exe`, `\\‹files›.‹corp›.‹example›\x64\setup.exe`),
      (`\\files.corp.example\64bit`, `\\‹files›.‹corp›.‹example›\64bit`),
      (`smb://files.corp.example\64bit`, `smb://‹files›.‹corp›.‹example›\‹64bit›`),
      (`vault\x2Edb.corp.example`, "‹vault›.‹db›.‹corp›.‹example›"),
      (`a.corp.example\x2Ecorp.example`, "‹a›.‹corp›.‹example›.‹corp›.‹example›"),
      ("corp.examples", "corp.examples"),
    ])
  })
}

test "a URL's internal host gets its usual stand-in, and what's around it is replaced as parts are" {
  with_broker(Setup { domains: usual_domains }, () => {
    expect watch("acme") == "OK 1"
    expect_seen("note", [
      (
        "https://bob:pw@git.corp.example:8443/osprey",
        "https://‹bob:pw›@‹git›.‹corp›.‹example›:8443/‹osprey›",
      ),
      (
        "(http://A.internal?to=bob@a.internal#top).",
        "(http://‹a›.‹internal›?‹to=bob@a.internal#top›).",
      ),
      (`"ssh://CORP\bob@a\x2einternal:22\" left`, `"ssh://‹CORP›\‹bob›@‹a›.‹internal›:22\" left`),
      ("http://a%2Einternal#top/a%2Einternal", "http://‹a›.‹internal›#‹top›/‹a%2Einternal›"),
      ("http://@a.internal", "http://@‹a›.‹internal›"),
      ("http://a.internal.evil.net/x", "http://‹a.internal.evil.net›/‹x›"),
      ("http://a.internal:x/x", "http://‹a.internal:x›/‹x›"),
      ("http://a.internal@evil.net/x", "http://‹a.internal@evil.net›/‹x›"),
      ("http://bob%40a.internal/x", "http://‹bob%40a.internal›/‹x›"),
    ])
  })
}

// ## A domain that's listed later

test "aliases that are joined don't look up until a domain is listed" {
  with_broker(() => {
    expect watch("acme") == "OK 1"
    alias = as_seen("user", "bob")
    expect look_up("{alias}{each(".{alias}", "@{alias}", ":22")}") == "ERR not_found"
  })
}

test "only the exact spelling that had an alias keeps it, with a new port or user too" {
  with_broker(() => {
    expect watch("acme") == "OK 1"
    for host in ["a.internal", "b.internal:22", "bob@c.internal"] { _ = as_seen("from", host) }
    for domains in [usual_domains, []] {
      restart(Setup { domains })
      expect watch("acme").starts_with("OK ")
      for (value, expected) in [
        ("a.internal", "‹a.internal›"),
        ("A.internal", "‹a›.‹internal›"),
        ("x.a.internal", "‹x›.‹a›.‹internal›"),
        ("a.internal:22", "‹a.internal›:22"),
        ("ann@a.internal", "‹ann›@‹a.internal›"),
        ("b.internal", "‹b›.‹internal›"),
        ("b.internal:22", "‹b.internal:22›"),
        ("ann@b.internal:22", "‹ann›@‹b.internal:22›"),
        ("bob@c.internal:22", "‹bob@c.internal›:22"),
        ("Bob@c.internal", "‹Bob›@‹c›.‹internal›"),
      ] {
        seen = as_seen("from", value)
        expect with_originals(seen) == expected
        expect look_up(seen) == json_reply(expected.replace("‹", "").replace("›", ""))
      }
    }
  })
}

test "listing a domain makes names known from the fields that had it, and not from text" {
  with_broker(() => {
    expect watch("acme") == "OK 1"
    _ = as_seen("user", "bob@db.internal")
    _ = as_seen("note", "/home/ann@web.internal")
    restart(Setup { domains: usual_domains })
    expect watch("acme").starts_with("OK ")
    expect_seen("note", [("bob db ann web internal", "‹bob› ‹db› ann web internal")])
    expect_seen("user", [("ann@web.internal", "‹ann@web.internal›")])
    expect_seen("note", [("ann web internal", "‹ann› ‹web› internal")])
  })
}

test "a host that's first in the config's names along with its domain has no alias to keep" {
  with_broker(() => {
    restart(Setup { domains: usual_domains, names: ["corp.example"] })
    expect watch("acme").starts_with("OK ")
    expect_seen("user", [("corp.example", "‹corp›.‹example›")])
  })
}

test "earlier aliases are kept even if they're too many for one change, and too long for keys" {
  with_broker(() => {
    expect watch("acme") == "OK 1"
    hosts = List.filled_by(12, i => "x".repeat(60_000) + "{i}.internal")
    before = hosts.map(host => as_seen("from", host))
    restart(Setup { domains: usual_domains })
    expect watch("acme").starts_with("OK ")
    expect hosts.map(host => as_seen("from", host)) == before
  })
}

test "whatever fails while a domain is listed, an earlier alias is kept" {
  with_broker(() => {
    expect watch("acme") == "OK 1"
    before = as_seen("from", "db.internal")
    kill()
    write_file("config.json", Setup { domains: usual_domains }.config_file())
    simulate(() => start([]))

    power_loss()
    restart(Setup { domains: usual_domains })
    expect watch("acme").starts_with("OK ")
    expect as_seen("from", "db.internal") == before
  })
}

test "a replay hides what's under a later domain, and earlier aliases outlast its unlisting" {
  with_broker(() => {
    expect watch("acme") == "OK 1"
    (x, y) = (as_seen("user", "bob@corp.example"), as_seen("user", "corp.example"))
    expect with_originals("{x} {y}") == "‹bob@corp.example› ‹corp.example›"
    expect as_seen("note", "ping vault.corp.example") == "ping vault.{y}"

    restart(Setup { domains: usual_domains })
    expect watch("acme").starts_with("OK ")
    feed = replay()
    expect field_of(feed[0], "user") == x and field_of(feed[1], "user") == y
    expect with_originals(field_of(feed[2], "note")) == "ping ‹vault›.‹corp›.‹example›"
    expect as_seen("user", "bob@corp.example") == x

    note = "bob, bob@corp.example, carol@corp.example"
    seen = as_seen("note", note)
    expect with_originals(seen) == "‹bob›, ‹bob@corp.example›, ‹carol›@‹corp.example›"

    restart()
    expect watch("acme").starts_with("OK ")
    expect as_seen("note", note) == seen
    expect_seen("note", [("new.corp.example", "‹new›.‹corp›.‹example›")])
  })
}

test "an escaped spelling keeps an alias only if it had one before its domain was listed" {
  with_broker(() => {
    expect watch("acme") == "OK 1"
    for user in ["bob@a.internal", "b.internal", `Jos\u00e9@a.internal`] {
      _ = as_seen("user", user)
    }

    earlier = `bob%40a.internal b%2Einternal Jos\u00e9@a.internal`
    before = as_seen("note", earlier)

    restart(Setup { domains: ["internal"] })
    expect watch("acme").starts_with("OK ")
    expect_seen("note", [("/ann%40a.internal", "/‹ann%40a.internal›")])
    restart(Setup { domains: ["a.internal"] })
    expect watch("acme").starts_with("OK ")
    expect as_seen("note", earlier) == before
    expect_seen("note", [
      ("ann%40a.internal", "‹ann›@‹a›.‹internal›"),
      ("bob@a%2Einternal", "‹bob@a.internal›"),
      ("ann@b%2Einternal", "‹ann›@‹b%2Einternal›"),
    ])
  })
}

test "a URL keeps the earlier alias of its host, with any port, or of its user and host" {
  with_broker(() => {
    expect watch("acme") == "OK 1"
    urls = "x://a.internal/y x://b.internal:22 x://bob@c.internal:22 x://b%2Bb@d%2Einternal"
    before = as_seen("note", urls)
    restart(Setup { domains: usual_domains })
    expect watch("acme").starts_with("OK ")
    expect as_seen("note", urls) == before
    expect_seen("note", [
      ("x://u:p@a.internal:80?y", "x://‹u:p›@‹a.internal›:80?‹y›"),
      ("x://u:p@b.internal:22?y", "x://‹u:p›@‹b.internal:22›?‹y›"),
    ])
  })
}
