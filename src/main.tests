// These tests run the real main on a simulated network, disk and clock.
import json
import tasks
import server/scenarios {
  checkpoint, close, kill, main_host, power_loss, program_is_running, send_sigterm, set_disk_fault,
  start, wait, write_bytes, write_bytes_until, write_file,
}
import ./samples { crowd }

with scenarios

// ## Starting the broker

// What goes in the config file. A test sets only what it's about.
pub data Setup {
  fields: Text = usual_fields,
  reviewers: List<(Text, Text)> = usual_reviewers,  // Each has a name, and a policy as JSON.
  names: List<Text> = [],
  ordinary_words: List<Text> = [],
  domains: List<Text> = [],
  backlog_bytes: Int? = none,
}

// test/earlier_data was saved with just these, and one test needs them to be the same.
pub const usual_fields =
  `{"user": "account", "owner": "account", "from": "address", "file": "path", "note": "text"}`

pub const wide_policy = """
  \{
    "action": "keep", "secret": "drop",
    "user": "replace", "from": "replace", "file": "replace", "note": "replace"
  }
  """
pub const narrow_policy = `{"secret": "keep", "user": "replace", "from": "replace"}`

pub const usual_reviewers: List<(Text, Text)> = [
  ("acme", wide_policy),
  ("birch", narrow_policy),
  ("zeta", wide_policy),
]

pub const usual_domains: List<Text> = ["corp.example", "internal"]

// It leaves out each key that has its default.
pub fn Setup.config_file(self) -> Text {
  policies = @reviewers.map(((name, policy)) => "{json.quote(name)}: {policy}")
  var entries: List<Text> = ["\"fields\": {@fields}", "\"reviewers\": \{{policies.join(", ")}}"]
  for (key, list) in [
    ("names", @names),
    ("ordinary_words", @ordinary_words),
    ("domains", @domains),
  ] {
    if not list.is_empty() { entries.push("\"{key}\": {json.encode(list)}") }
  }

  if @backlog_bytes is some(size) { entries.push("\"backlog_bytes\": {size}") }
  "\{{entries.join(", ")}}"
}

pub fn Setup.tokens(self) -> Text {
  "REVIEWER_TOKENS=" + @reviewers.map(((name, _)) => "{name}:token-of-{name}-0123").join(",")
}

const broker_settings: [Str] = [
  "--listen",
  "127.0.0.1:8090",
  "--config",
  "config.json",
  "PUBLISHER_TOKENS=billing:token-of-billing-0123",
  "TEAM_TOKENS=tess:token-of-tess-0123",
]

// Runs a scene on a broker with an empty data folder, once "publisher" and "team" have signed in on
// connections of those names. No reviewer is watching yet.
pub fn with_broker(setup: Setup = Setup {}, scene: fn()) {
  (tokens, config) = (setup.tokens(), setup.config_file())
  scenarios.run(
    main,
    settings: broker_settings + [tokens[..]],
    files: [("config.json", config)],
    () => {
      sign_in_as_usual()
      scene()
    },
  )
}

// This is for a scene that has something to do before the first start.
pub fn with_stopped_broker(scene: fn()) {
  scenarios.run(main, autostart: false, settings: broker_settings, scene)
}

// Starts the broker on the data that it has, and leaves it connected as `with_broker` does.
pub fn restart(setup: Setup = Setup {}, variables: [Text] = []) {
  write_file("config.json", setup.config_file())
  start([setup.tokens()] + variables)
  for connection in ["publisher", "team"] + usual_reviewers.map(((name, _)) => copy name) {
    _ = write_bytes(connection, "", 0s)  // Only a connection that has been used can be closed.
    close(connection)
  }

  sign_in_as_usual()
}

fn sign_in_as_usual() {
  sign_in("publisher", "publisher", "billing")
  sign_in("team", "team", "tess")
}

// ## Talking to it

// Sends a line on the named connection, which stays open, and returns the lines that come back.
pub fn send(connection: Str, line: Str) -> Text {
  write_bytes(connection, "{line}\n", 10s).bytes().utf8_lossy().trim_end()
}

pub fn sign_in(connection: Str, role: Str, name: Str) {
  expect send(connection, "AUTH {role} token-of-{name}-0123") == "OK"
}

pub fn publish(record: Str) -> Text { send("publisher", "PUBLISH {record}") }

pub fn receive(connection: Str) -> Text {
  write_bytes(connection, "", 10s).bytes().utf8_lossy().trim_end()
}

// Signs a reviewer in, on a connection of the same name, and returns the reply to its request.
pub fn watch(reviewer: Str, request: Str = "WATCH") -> Text {
  sign_in(reviewer, "reviewer", reviewer)
  send(reviewer, request)
}

// Returns the records that a new feed gets from the start.
pub fn replay(reviewer: Str = "acme") -> List<Text> {
  sign_in("replay", "reviewer", reviewer)
  lines = send("replay", "WATCH 1").lines().map(line => copy line)
  close("replay")
  expect lines[0] == "OK 1"
  for number in 1..lines.size { expect lines[number].starts_with("RECORD {number} ") }
  copy lines[1..]
}

// Returns a field of the one record that a reviewer has just been sent.
pub fn field_of(line: Str, field: Str) -> Text {
  record = line[(line.bytes.find('{') else panic("it isn't a record"))..]
  json.parse(record).at(field).text()
}

pub const sample_record = `{"user":"alice","from":"10.1.2.3","file":"/home/alice/plan.txt"}`

// ## Stand-ins and their originals

// Publishes a record with this field and any `others`, and returns the field as acme sees it. Acme
// has to be watching.
pub fn as_seen(field: Str, value: Str, others: [(Str, Str)] = []) -> Text {
  var record = json.object().put(field, value)
  for (other, its_value) in others { record = record.put(other, its_value) }

  expect publish(record.finish()).starts_with("OK ")
  field_of(receive("acme"), field)
}

pub fn look_up(stand_in: Str, reviewer: Str = "acme") -> Text {
  send("team", "LOOKUP {reviewer} {stand_in}")
}

// Returns what `look_up` gets if it finds this original.
pub fn json_reply(original: Str) -> Text { "OK {json.quote(original)}" }

const alias_size = 11

// Returns the text with each alias looked up, and shown as ‹original›. It takes any dash for the
// middle of an alias.
pub fn with_originals(seen: Str, reviewer: Str = "acme") -> Text {
  dash = seen.find('-') else return seen
  start = dash - alias_size / 2
  original =
    json.decode<Text>(look_up(seen[start..start + alias_size], reviewer).trim_prefix("OK "))
  "{seen[..start]}‹{original}›{with_originals(seen[start + alias_size..], reviewer)}"
}

// Publishes each value in turn, and compares what acme gets with the text beside it.
pub fn expect_seen(field: Str, cases: [(Str, Str)]) {
  for (value, expected) in cases { expect with_originals(as_seen(field, value)) == expected }
}

// ## Internal domains

test "an internal host has an alias for each label, and looks up whole, even after a kill" {
  with_broker(Setup { domains: usual_domains }, () => {
    expect watch("acme") == "OK 1"
    seen = as_seen("from", "DB1.EU.Corp.Example:5432")
    expect with_originals(seen) == "‹db1›.‹eu›.‹corp›.‹example›:5432"
    expect look_up(seen) == json_reply("db1.eu.corp.example:5432")

    kill()
    restart(Setup { domains: usual_domains })
    expect watch("acme").starts_with("OK ")
    expect look_up(seen) == json_reply("db1.eu.corp.example:5432")
    expect_seen("note", [("db1 in eu is an example", "‹db1› in ‹eu› is an example")])
    expect_seen("from", [("www.other.example", "‹www.other.example›")])
  })
}

test "an internal email address has its account's stand-in and its host's, in a path too" {
  with_broker(Setup { domains: usual_domains, ordinary_words: ["mail"] }, () => {
    expect watch("acme") == "OK 1"
    seen = as_seen("user", "Bob@CORP.example")
    expect with_originals(seen) == "‹Bob›@‹corp›.‹example›"
    expect look_up(seen) == json_reply("Bob@corp.example")
    expect_seen("note", [("Bob is here", "‹Bob› is here")])
    expect_seen(each("file", "note"), [
      ("/mail/Bob@corp.example", "/‹mail›/‹Bob›@‹corp›.‹example›"),
      ("/old/db1.corp.example.tar", "/‹old›/‹db1.corp.example.tar›"),
    ])
  })
}

test "a user that spells an address or a host gets that account's stand-in, and so does a zone" {
  with_broker(Setup { domains: usual_domains }, () => {
    expect watch("acme") == "OK 1"
    host = as_seen("from", "corp.example")
    for user in ["10.0.0.1", "a.internal"] {
      seen = as_seen("user", "{user}@corp.example")
      expect seen == "{as_seen("user", user)}@{host}"
      expect look_up(seen) == json_reply("{user}@corp.example")
    }

    seen = as_seen("from", "fe80::1%corp.example")
    expect seen == "{as_seen("from", "fe80::1")}%{host}"
    expect look_up(seen) == json_reply("fe80::1%corp.example")
  })
}

test "the config's names make a user and the labels before the longest domain known" {
  with_broker(() => {
    restart(Setup { domains: ["example", "EU.corp.example"], names: ["ann@db.eu.corp.example"] })
    expect watch("acme").starts_with("OK ")
    expect_seen("note", [("ann db eu corp example", "‹ann› ‹db› eu corp example")])
  })
}

test "aliases that are joined don't look up until a domain is listed" {
  with_broker(() => {
    expect watch("acme") == "OK 1"
    alias = as_seen("user", "bob")
    expect look_up("{alias}{each(".{alias}", "@{alias}", ":22")}") == "ERR not_found"
  })
}

test "only the exact spelling that had an alias keeps it, with a new port or user too" {
  with_broker(() => {
    expect watch("acme") == "OK 1"
    for host in ["a.internal", "b.internal:22", "bob@c.internal"] { _ = as_seen("from", host) }
    for domains in [usual_domains, []] {
      restart(Setup { domains })
      expect watch("acme").starts_with("OK ")
      for (value, expected) in [
        ("a.internal", "‹a.internal›"),
        ("A.internal", "‹a›.‹internal›"),
        ("x.a.internal", "‹x›.‹a›.‹internal›"),
        ("a.internal:22", "‹a.internal›:22"),
        ("ann@a.internal", "‹ann›@‹a.internal›"),
        ("b.internal", "‹b›.‹internal›"),
        ("b.internal:22", "‹b.internal:22›"),
        ("ann@b.internal:22", "‹ann›@‹b.internal:22›"),
        ("bob@c.internal:22", "‹bob@c.internal›:22"),
        ("Bob@c.internal", "‹Bob›@‹c›.‹internal›"),
      ] {
        seen = as_seen("from", value)
        expect with_originals(seen) == expected
        expect look_up(seen) == json_reply(expected.replace("‹", "").replace("›", ""))
      }
    }
  })
}

test "listing a domain makes names known from the fields that had it, and not from text" {
  with_broker(() => {
    expect watch("acme") == "OK 1"
    _ = as_seen("user", "bob@db.internal")
    _ = as_seen("note", "/home/ann@web.internal")
    restart(Setup { domains: usual_domains })
    expect watch("acme").starts_with("OK ")
    expect_seen("note", [("bob db ann web internal", "‹bob› ‹db› ann web internal")])
    expect_seen("user", [("ann@web.internal", "‹ann@web.internal›")])
    expect_seen("note", [("ann web internal", "‹ann› ‹web› internal")])
  })
}

test "a host that's first in the config's names along with its domain has no alias to keep" {
  with_broker(() => {
    restart(Setup { domains: usual_domains, names: ["corp.example"] })
    expect watch("acme").starts_with("OK ")
    expect_seen("user", [("corp.example", "‹corp›.‹example›")])
  })
}

test "earlier aliases are kept even if they're too many for one change, and too long for keys" {
  with_broker(() => {
    expect watch("acme") == "OK 1"
    hosts = List.filled_by(12, i => "x".repeat(60_000) + "{i}.internal")
    before = hosts.map(host => as_seen("from", host))
    restart(Setup { domains: usual_domains })
    expect watch("acme").starts_with("OK ")
    expect hosts.map(host => as_seen("from", host)) == before
  })
}

test "whatever fails while a domain is listed, an earlier alias is kept" {
  with_broker(() => {
    expect watch("acme") == "OK 1"
    before = as_seen("from", "db.internal")
    kill()
    write_file("config.json", Setup { domains: usual_domains }.config_file())
    simulate(() => start([]))

    power_loss()
    restart(Setup { domains: usual_domains })
    expect watch("acme").starts_with("OK ")
    expect as_seen("from", "db.internal") == before
  })
}

test "text hides an internal host or email address that no field has had, and learns nothing" {
  with_broker(Setup { domains: usual_domains }, () => {
    expect watch("acme") == "OK 1"
    expect_seen("note", [
      (
        "to=<carol@corp.example>, relay=vault.corp.example.",
        "to=<‹carol›@‹corp›.‹example›>, relay=‹vault›.‹corp›.‹example›.",
      ),
      ("carol opened the vault", "carol opened the vault"),
      (
        "ip-10-1-2-3.ec2.internal had an internal error",
        "‹ip-10-1-2-3›.‹ec2›.‹internal› had an internal error",
      ),
      ("'o'neil+hr@corp.example'", "'‹o'neil+hr›@‹corp›.‹example›'"),
      ("José@corp.example", "‹José›@‹corp›.‹example›"),
    ])
  })
}

test "only a name or an address that reaches outside one makes a difference to it" {
  with_broker(Setup { domains: usual_domains, ordinary_words: ["mail"] }, () => {
    expect watch("acme") == "OK 1"
    for user in ["Red Kite", "mail", "Bob@CORP.example", "db1.eu.corp.example", "1001"] {
      _ = as_seen("user", user)
    }

    others = "mycorp.example corp.examples ann@other.example"
    expect_seen("note", [
      ("Bob is Bob@corp.example", "‹Bob› is ‹Bob›@‹corp›.‹example›"),
      ("db2.eu.corp.example", "‹db2›.‹eu›.‹corp›.‹example›"),
      ("mail for mail.corp.example", "mail for ‹mail›.‹corp›.‹example›"),
      ("corp.example.evil.net", "‹corp›.‹example›.evil.net"),
      (others, others),
      ("Red Kite.corp.example", "‹Red Kite.corp.example›"),
      ("10.0.0.1.internal", "‹10›.‹0›.‹0›.‹1›.‹internal›"),
      ("fe80::1.internal", "‹fe80::1.internal›"),
      ("a@b.internal+c@d.internal", "‹a@b.internal+c@d.internal›"),
      ("a.internal:22 a.internal:1001", "‹a›.‹internal›:22 ‹a›.‹internal›:‹1001›"),
      ("/home/o'neil@a.internal:1001.", "/‹home›/‹o'neil›@‹a›.‹internal›:1001."),
    ])
  })
}

test "a replay hides what's under a later domain, and earlier aliases outlast its unlisting" {
  with_broker(() => {
    expect watch("acme") == "OK 1"
    (x, y) = (as_seen("user", "bob@corp.example"), as_seen("user", "corp.example"))
    expect with_originals("{x} {y}") == "‹bob@corp.example› ‹corp.example›"
    expect as_seen("note", "ping vault.corp.example") == "ping vault.{y}"

    restart(Setup { domains: usual_domains })
    expect watch("acme").starts_with("OK ")
    feed = replay()
    expect field_of(feed[0], "user") == x and field_of(feed[1], "user") == y
    expect with_originals(field_of(feed[2], "note")) == "ping ‹vault›.‹corp›.‹example›"
    expect as_seen("user", "bob@corp.example") == x

    note = "bob, bob@corp.example, carol@corp.example"
    seen = as_seen("note", note)
    expect with_originals(seen) == "‹bob›, ‹bob@corp.example›, ‹carol›@‹corp.example›"

    restart()
    expect watch("acme").starts_with("OK ")
    expect as_seen("note", note) == seen
    expect_seen("note", [("new.corp.example", "‹new›.‹corp›.‹example›")])
  })
}

test "an escaped host or @ is sent as usual, and an escaped user is a spelling of its own" {
  with_broker(Setup { domains: usual_domains }, () => {
    expect watch("acme") == "OK 1"
    expect_seen("note", [
      ("to%3Dfrank%40corp%2Eexample", "to%3D‹frank›@‹corp›.‹example›"),
      ("Jos%C3%A9%40corp.example", "‹Jos%C3%A9›@‹corp›.‹example›"),
      (`\nJos\u00e9\u0040V\x41ULT.internal\n`, `\n‹Jos\u00e9›@‹vault›.‹internal›\n`),
      ("%27bob%2540a.internal%27", "%27‹bob›@‹a›.‹internal›%27"),
      ("corp.example%73 my%63orp.example", "corp.example%73 my%63orp.example"),
      (`\\files.internal\share`, `\\‹files›.‹internal›\share`),
      ("ns.internal#14325", "‹ns›.‹internal›#14325"),
      (
        "\u{1b}[1;32mdb.internal\u{1b}[0m[a.internal]",
        "\u{1b}[1;32m‹db›.‹internal›\u{1b}[0m[‹a›.‹internal›]",
      ),
      (`\033[32mann@a.internal`, `\033[32m‹ann›@‹a›.‹internal›`),
    ])

    seen = as_seen("note", "Jos%C3%A9%40corp.example")
    expect look_up(seen) == json_reply("Jos%C3%A9@corp.example")

    for user in ["Red Kite", "bob"] { _ = as_seen("user", user) }
    expect_seen("note", [
      (`Red Kite\x2ecorp.example`, `‹Red Kite\x2ecorp.example›`),
      (`CORP\bob%40corp.example`, `CORP\‹bob›@‹corp›.‹example›`),
    ])
  })
}

test "an escaped spelling keeps an alias only if it had one before its domain was listed" {
  with_broker(() => {
    expect watch("acme") == "OK 1"
    for user in ["bob@a.internal", "b.internal", `Jos\u00e9@a.internal`] {
      _ = as_seen("user", user)
    }

    earlier = `bob%40a.internal b%2Einternal Jos\u00e9@a.internal`
    before = as_seen("note", earlier)

    restart(Setup { domains: ["internal"] })
    expect watch("acme").starts_with("OK ")
    expect_seen("note", [("/ann%40a.internal", "/‹ann%40a.internal›")])
    restart(Setup { domains: ["a.internal"] })
    expect watch("acme").starts_with("OK ")
    expect as_seen("note", earlier) == before
    expect_seen("note", [
      ("ann%40a.internal", "‹ann›@‹a›.‹internal›"),
      ("bob@a%2Einternal", "‹bob@a.internal›"),
      ("ann@b%2Einternal", "‹ann›@‹b%2Einternal›"),
    ])
  })
}

test "a URL's internal host gets its usual stand-in, and what's around it is replaced as parts are" {
  with_broker(Setup { domains: usual_domains }, () => {
    expect watch("acme") == "OK 1"
    expect_seen("note", [
      (
        "https://bob:pw@git.corp.example:8443/osprey",
        "https://‹bob:pw›@‹git›.‹corp›.‹example›:8443/‹osprey›",
      ),
      (
        "(http://A.internal?to=bob@a.internal#top).",
        "(http://‹a›.‹internal›?‹to=bob@a.internal#top›).",
      ),
      (`"ssh://CORP\bob@a\x2einternal:22\" left`, `"ssh://‹CORP›\‹bob›@‹a›.‹internal›:22\" left`),
      ("http://a%2Einternal#top/a%2Einternal", "http://‹a›.‹internal›#‹top›/‹a%2Einternal›"),
      ("http://@a.internal", "http://@‹a›.‹internal›"),
      ("http://a.internal.evil.net/x", "http://‹a.internal.evil.net›/‹x›"),
      ("http://a.internal:x/x", "http://‹a.internal:x›/‹x›"),
      ("http://a.internal@evil.net/x", "http://‹a.internal@evil.net›/‹x›"),
      ("http://bob%40a.internal/x", "http://‹bob%40a.internal›/‹x›"),
    ])
  })
}

test "a URL keeps the earlier alias of its host, with any port, or of its user and host" {
  with_broker(() => {
    expect watch("acme") == "OK 1"
    urls = "x://a.internal/y x://b.internal:22 x://bob@c.internal:22 x://b%2Bb@d%2Einternal"
    before = as_seen("note", urls)
    restart(Setup { domains: usual_domains })
    expect watch("acme").starts_with("OK ")
    expect as_seen("note", urls) == before
    expect_seen("note", [
      ("x://u:p@a.internal:80?y", "x://‹u:p›@‹a.internal›:80?‹y›"),
      ("x://u:p@b.internal:22?y", "x://‹u:p›@‹b.internal:22›?‹y›"),
    ])
  })
}

// ## Terminals, quoting and Windows shares

test "a share's internal host is hidden, even if its folder begins like an escape" {
  with_broker(Setup { domains: ["corp.example"] }, () => {
    expect watch("acme") == "OK 1"
    expect_seen("note", [
      (`\\files.corp.example\x64\setup.exe`, `\\‹files›.‹corp›.‹example›\x64\setup.exe`),
      (`\\files.corp.example\64bit`, `\\‹files›.‹corp›.‹example›\64bit`),
      (`smb://files.corp.example\64bit`, `smb://‹files›.‹corp›.‹example›\‹64bit›`),
      (`vault\x2Edb.corp.example`, "‹vault›.‹db›.‹corp›.‹example›"),
      (`a.corp.example\x2Ecorp.example`, "‹a›.‹corp›.‹example›.‹corp›.‹example›"),
      ("corp.examples", "corp.examples"),
    ])
  })
}

// ## Data from an earlier release

// The build of commit b14aa4e saved these files, and their padding was then cut off. It knew the
// users Straße and José, and with separate accents Zoë and a long Korean one, each in that spelling
// alone. It sent acme an alias for [2001:db8::1]. Its backlog has only a record from fe80::1%eth0.
const earlier_data = embed "../test/earlier_data/"

fn with_earlier_data(scene: fn()) {
  with_stopped_broker(() => {
    for (name, bytes) in earlier_data { write_file("data/{name}", bytes) }
    restart(variables: ["DATA_THERE=1"])
    expect watch("acme") == "OK 4"
    scene()
  })
}

test "names that an earlier release saved are hidden in their other spellings" {
  with_earlier_data(() => {
    for name in ["STRASSE", "Jose\u{301}", "Zoë", "한".repeat(30), "Stra%C3%9Fe"] {
      expect with_originals(as_seen("note", name)) == "‹{name}›"
    }
  })
}

test "the stand-ins that an earlier release sent still look up, and a name keeps its own" {
  with_earlier_data(() => {
    expect look_up("sasal-farok") == json_reply("[2001:db8::1]")
    expect as_seen("user", "Straße") == "muzot-bifal"
    expect as_seen("from", "[2001:db8::1]") == "[{as_seen("from", "2001:db8::1")}]"
  })
}

// These are what the release before loopback was shown sent on the same data.
const earlier_addresses: [(Str, Str)] = [
  ("48.148.247.23", "127.0.0.1"),
  ("6c6b:d49a:a759:121:7a12:c52b:bddd:b133", "::1"),
  ("127.0.0.1", "23.133.74.203"),
  ("::1", "4fda:c397:f6c4:6d93:b7f0:1950:519d:d38a"),
  ("10.0.0.1", "68.181.187.183"),
  ("2001:db8::1", "6414:83e2:5b2c:aa34:7f5d:8d9c:b28a:217c"),
]

test "an earlier release's reviewer keeps every address's stand-in, and a new one sees loopback" {
  with_earlier_data(() => {
    restart(Setup { reviewers: [("acme", wide_policy), ("cedar", narrow_policy)] })
    for reviewer in ["acme", "cedar"] { expect watch(reviewer) == "OK 4" }

    for (original, stand_in) in earlier_addresses {
      expect look_up(stand_in) == json_reply(original)
      expect as_seen("from", original) == stand_in
      is_shown = field_of(receive("cedar"), "from") == original
      expect is_shown == (original is "127.0.0.1" | "::1")
    }
  })
}

test "a domain can be listed on an earlier release's data" {
  with_earlier_data(() => {
    restart(Setup { domains: ["internal"] })
    expect watch("acme") == "OK 4"
    expect as_seen("user", "Straße@a.internal") == "muzot-bifal@{as_seen("from", "a.internal")}"
  })
}

test "a zone in an earlier release's backlog is known before any feed has read its record" {
  with_earlier_data(() => {
    expect with_originals(as_seen("note", "eth0 is down")) == "‹eth0› is down"
  })
}

// ## Races and failures

fn record_of(user: Str) -> Text { json.object().put("action", user).put("user", user).finish() }

// The first two have the same hash, so each one's number depends on which is saved first.
const rivals: [Str] = ["user90137", "user118756", "user90137"]

test "names that are published at once each get one stand-in, in feeds that miss nothing" {
  with_broker(() => {
    for i in 0..3 { sign_in("service-{i}", "publisher", "billing") }
    expect watch("acme") == "OK 1"
    sign_in("joining", "reviewer", "acme")

    (_, joined) = simulate(
      only: [],
      () => tasks.all(
        () => tasks.map_index(3, i => send("service-{i}", "PUBLISH {record_of(rivals[i])}")),
        () => send("joining", "WATCH 1"),
      ),
    )

    feed = receive("acme")
    expect "{joined}\n{receive("joining")}".trim_end() == "OK 1\n{feed}"
    expect feed.lines().size == 3
    expect Set.of(feed.lines().map(line => field_of(line, "user"))).size == 2
    for i, line in feed.lines() {
      expect line.starts_with("RECORD {i + 1} ")
      expect look_up(field_of(line, "user")) == json_reply(field_of(line, "action"))
    }
  })
}

// The last few need the numbering's key.
test "names that were chosen for their hashes keep their stand-ins through a power failure" {
  with_broker(() => {
    expect watch("acme") == "OK 1"
    path = crowd.words().list().join("/")
    expect publish(json.object().put("file", path).finish()) == "OK 1"
    seen = receive("acme")

    power_loss()
    restart()
    expect watch("acme", "WATCH 1") == "OK 1\n{seen}"
    expect look_up(field_of(seen, "file")) == json_reply(path)
  })
}

test "whatever fails, a record that was confirmed or sent is kept, with the same stand-ins" {
  with_broker(() => {
    expect watch("acme") == "OK 1"
    (reply, seen) = simulate(() => (publish(record_of(rivals[0])), receive("acme")))

    // If the first name had been forgotten, this one would take its number.
    sign_in("later", "publisher", "billing")
    later_reply = send("later", "PUBLISH {record_of(rivals[1])}")
    power_loss()
    restart()

    feed = records_in(watch("acme", "WATCH 1"))
    users = feed.map(line => field_of(line, "action"))
    if reply == "OK 1" or seen != "" { expect users.size == 2 }
    if reply == "ERR not_saved" { expect users.size == 1 }
    if seen != "" { expect feed[0] == seen }
    expect later_reply == "OK {users.size}"

    for i, line in feed {
      expect look_up(field_of(line, "user")) == json_reply(users[i])
    }
  })
}

// Each rival is found in this text once it's known in capitals, and gets its number from a feed.
fn publish_rivals_in_text() {
  for i in 0..2 {
    expect publish("\{\"note\":\"{rivals[i]}\"}") == "OK {i + 1}"
  }

  expect publish(`{"user":["USER90137","USER118756"]}`) == "OK 3"
}

test "whatever fails while feeds save stand-ins, those that were sent are kept" {
  with_broker(() => {
    publish_rivals_in_text()
    for reviewer in ["acme", "zeta"] { sign_in(reviewer, "reviewer", reviewer) }

    // The second begins at the second record, so either rival may get its number first.
    reviewers: [Str] = ["acme", "zeta"]
    replies = simulate(() => tasks.map_index(2, i => {
      write_bytes_until(reviewers[i], "WATCH {i + 1}\n", 1m, reply => reply.contains("RECORD 3"))
    }))

    power_loss()
    restart()
    feeds = replies.map(reply => records_in(reply.bytes().utf8_lossy()))
    for first, feed in feeds {
      expect feed.size == 3 - first or replies[first].is_closed()
      for i, line in feed.first_items(2 - first) {
        expect with_originals(field_of(line, "note"), reviewers[first]) == "‹{rivals[first + i]}›"
      }
    }

    for first, feed in feeds {
      expect replay(reviewers[first])[first..].first_items(feed.size) == feed
    }
  })
}

fn records_in(feed: Str) -> List<Text> {
  feed.lines().filter(line => line.starts_with("RECORD ")).map(line => copy line)
}

test "a name that becomes known while a feed saves gets its stand-in too" {
  with_broker(() => {
    expect publish(`{"note":"Alice invited Bob"}`) == "OK 1"
    expect publish(`{"user":"alice"}`) == "OK 2"
    sign_in("acme", "reviewer", "acme")
    (begun, reply) = simulate(
      only: [],
      () => tasks.all(() => send("acme", "WATCH 1"), () => publish(`{"user":"bob"}`)),
    )

    expect reply == "OK 3"
    feed = records_in("{begun}\n{receive("acme")}")
    expect feed.size == 3
    expect with_originals(field_of(feed[0], "note")) is "‹Alice› invited ‹Bob›"
      | "‹Alice› invited Bob"
    expect with_originals(field_of(replay()[0], "note")) == "‹Alice› invited ‹Bob›"
  })
}

test "a record may leave the backlog while a feed saves its stand-ins" {
  // A small backlog keeps each run short, so that more orders of the tasks are tried.
  with_broker(Setup { backlog_bytes: 1800 }, () => {
    expect publish(`{"note":"Alice"}`) == "OK 1"
    expect publish(`{"owner":"alice"}`) == "OK 2"
    large = `{"other":"` + "x".repeat(200) + `"}`
    for number in 3..=7 { expect publish(large) == "OK {number}" }
    sign_in("acme", "reviewer", "acme")
    (begun, reply) =
      simulate(only: [], () => tasks.all(() => send("acme", "WATCH 1"), () => publish(large)))

    expect reply == "OK 8"
    feed = "{begun}\n{receive("acme")}"
    records = records_in(feed)
    expect records.last_items(5) == List.filled_by(5, i => "RECORD {i + 4} \{}")
    if not feed.contains("LOST 1 3\n") {
      expect records.size == 8 and look_up(field_of(records[0], "note")) == `OK "Alice"`
    }
  })
}

test "a backup that's restored lacks what came later, but a later name gets its stand-in again" {
  with_broker(() => {
    expect watch("acme") == "OK 1"
    alice = as_seen("user", "alice")
    send_sigterm()
    backup = main_host().edit_disk(disk => copy disk.files)

    restart()
    expect watch("acme") == "OK 2"
    bob = as_seen("user", "bob")
    send_sigterm()
    main_host().edit_disk(disk => { disk.files = backup })

    restart()
    expect look_up(alice) == json_reply("alice")
    expect look_up(bob) == "ERR not_found"
    expect watch("acme") == "OK 2"
    expect publish(`{"user":"bob"}`) == "OK 2"
    expect field_of(receive("acme"), "user") == bob
  })
}

test "the broker starts on a full disk, and the team can still look up" {
  setup = Setup { names: ["Falcon"] }
  with_broker(setup, () => {
    expect watch("acme") == "OK 1"
    expect publish(sample_record) == "OK 1"
    seen = receive("acme")

    kill()
    set_disk_fault(:full)
    restart(setup)
    expect look_up(field_of(seen, "user")) == `OK "alice"`
    expect watch("acme", "WATCH 1") == "OK 1\n{seen}"
  })
}

// If the last save ended near the edge of a sector, the store is read-only until it has room.
test "it starts on a full disk wherever its last save ended, unless its config has more to save" {
  padding = "x".repeat(8 * each(0..64))
  setup = Setup { names: ["Falcon"] }
  with_broker(setup, () => {
    expect publish(json.object().put("action", padding).finish()) == "OK 1"
    kill()
    set_disk_fault(:full)
    restart(setup)

    kill()
    for more in [Setup { names: ["Falcon", "Osprey"] }, Setup { ..setup, domains: ["internal"] }] {
      write_file("config.json", more.config_file())
      since = checkpoint()
      start([])
      expect since.exit_codes() == [1]
    }
  })
}
