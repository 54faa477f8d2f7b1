// The helpers for the tests in scenes/, which run the real main on a simulated network, disk and
// clock. A new test goes in the file for its subject:
//
//   starting      the settings that the broker refuses
//   access        signing in, and what each role may do
//   publishing    a publisher's requests and replies
//   feeds         which records and fields a reviewer gets, replays and the backlog
//   stand_ins     accounts, paths and address fields, loopback and lookups
//   text          what's replaced in free text
//   later_names   names that become known after a text has had them
//   domains       internal hosts and email addresses, in any kind of field
//   earlier_data  a data folder from an earlier release
//   failures      races, crashes, full disks and backups
//
// Most begin with `with_broker`, have acme `watch`, and then call `expect_seen` or `as_seen`.
import json
import server/scenarios { close, start, write_bytes, write_file }

// ## Starting the broker

// What goes in the config file. A test sets only what it's about.
pub data Setup {
  fields: Text = usual_fields,
  reviewers: List<(Text, Text)> = usual_reviewers,  // Each has a name, and a policy as JSON.
  names: List<Text> = [],
  ordinary_words: List<Text> = [],
  domains: List<Text> = [],
  backlog_bytes: Int? = none,
}

// test/earlier_data was saved with just these. Any change makes a start learn its backlog again,
// and then no test would show that a new release does so by itself.
pub const usual_fields =
  `{"user": "account", "owner": "account", "from": "address", "file": "path", "note": "text"}`

pub const wide_policy = """
  \{
    "action": "keep", "secret": "drop",
    "user": "replace", "from": "replace", "file": "replace", "note": "replace"
  }
  """
pub const narrow_policy = `{"secret": "keep", "user": "replace", "from": "replace"}`

pub const usual_reviewers: List<(Text, Text)> = [
  ("acme", wide_policy),
  ("birch", narrow_policy),
  ("zeta", wide_policy),
]

pub const usual_domains: List<Text> = ["corp.example", "internal"]

// It leaves out each key that has its default.
pub fn Setup.config_file(self) -> Text {
  policies = @reviewers.map(((name, policy)) => "{json.quote(name)}: {policy}")
  var entries: List<Text> = ["\"fields\": {@fields}", "\"reviewers\": \{{policies.join(", ")}}"]
  for (key, list) in [
    ("names", @names),
    ("ordinary_words", @ordinary_words),
    ("domains", @domains),
  ] {
    if not list.is_empty() { entries.push("\"{key}\": {json.encode(list)}") }
  }

  if @backlog_bytes is some(size) { entries.push("\"backlog_bytes\": {size}") }
  "\{{entries.join(", ")}}"
}

pub fn Setup.tokens(self) -> Text {
  "REVIEWER_TOKENS=" + @reviewers.map(((name, _)) => "{name}:token-of-{name}-0123").join(",")
}

const broker_settings: [Str] = [
  "--listen",
  "127.0.0.1:8090",
  "--config",
  "config.json",
  "PUBLISHER_TOKENS=billing:token-of-billing-0123",
  "TEAM_TOKENS=tess:token-of-tess-0123",
]

// Runs a scene on a broker with an empty data folder, once "publisher" and "team" have signed in on
// connections of those names. No reviewer is watching yet.
pub fn with_broker(setup: Setup = Setup {}, scene: fn()) {
  (tokens, config) = (setup.tokens(), setup.config_file())
  scenarios.run(
    main,
    settings: broker_settings + [tokens[..]],
    files: [("config.json", config)],
    () => {
      sign_in_as_usual()
      scene()
    },
  )
}

// This is for a scene that has something to do before the first start.
pub fn with_stopped_broker(scene: fn()) {
  scenarios.run(main, autostart: false, settings: broker_settings, scene)
}

// Starts the broker on the data that it has, and leaves it connected as `with_broker` does.
pub fn restart(setup: Setup = Setup {}, variables: [Text] = []) {
  write_file("config.json", setup.config_file())
  start([setup.tokens()] + variables)
  for connection in ["publisher", "team"] + usual_reviewers.map(((name, _)) => copy name) {
    _ = write_bytes(connection, "", 0s)  // Only a connection that has been used can be closed.
    close(connection)
  }

  sign_in_as_usual()
}

fn sign_in_as_usual() {
  sign_in("publisher", "publisher", "billing")
  sign_in("team", "team", "tess")
}

// ## Talking to it

// Sends a line on the named connection, which stays open, and returns the lines that come back.
pub fn send(connection: Str, line: Str) -> Text {
  write_bytes(connection, "{line}\n", 10s).bytes().utf8_lossy().trim_end()
}

pub fn sign_in(connection: Str, role: Str, name: Str) {
  expect send(connection, "AUTH {role} token-of-{name}-0123") == "OK"
}

pub fn publish(record: Str) -> Text { send("publisher", "PUBLISH {record}") }

pub fn receive(connection: Str) -> Text {
  write_bytes(connection, "", 10s).bytes().utf8_lossy().trim_end()
}

// Signs a reviewer in, on a connection of the same name, and returns the reply to its request.
pub fn watch(reviewer: Str, request: Str = "WATCH") -> Text {
  sign_in(reviewer, "reviewer", reviewer)
  send(reviewer, request)
}

// Returns the records that a new feed gets from the start.
pub fn replay(reviewer: Str = "acme") -> List<Text> {
  sign_in("replay", "reviewer", reviewer)
  lines = send("replay", "WATCH 1").lines().map(line => copy line)
  close("replay")
  expect lines[0] == "OK 1"
  for number in 1..lines.size { expect lines[number].starts_with("RECORD {number} ") }
  copy lines[1..]
}

// Returns a field of the one record that a reviewer has just been sent.
pub fn field_of(line: Str, field: Str) -> Text {
  record = line[(line.bytes.find('{') else panic("it isn't a record"))..]
  json.parse(record).at(field).text()
}

pub const sample_record = `{"user":"alice","from":"10.1.2.3","file":"/home/alice/plan.txt"}`

// ## Stand-ins and their originals

// Publishes a record with this field and any `others`, and returns the field as acme sees it. Acme
// has to be watching.
pub fn as_seen(field: Str, value: Str, others: [(Str, Str)] = []) -> Text {
  var record = json.object().put(field, value)
  for (other, its_value) in others { record = record.put(other, its_value) }

  expect publish(record.finish()).starts_with("OK ")
  field_of(receive("acme"), field)
}

pub fn look_up(stand_in: Str, reviewer: Str = "acme") -> Text {
  send("team", "LOOKUP {reviewer} {stand_in}")
}

// Returns what `look_up` gets if it finds this original.
pub fn json_reply(original: Str) -> Text { "OK {json.quote(original)}" }

const alias_size = 11

// Returns the text with each alias looked up, and shown as ‹original›. It takes any dash for the
// middle of an alias.
pub fn with_originals(seen: Str, reviewer: Str = "acme") -> Text {
  dash = seen.find('-') else return seen
  start = dash - alias_size / 2
  original =
    json.decode<Text>(look_up(seen[start..start + alias_size], reviewer).trim_prefix("OK "))
  "{seen[..start]}‹{original}›{with_originals(seen[start + alias_size..], reviewer)}"
}

// Publishes each value in turn, and compares what acme gets with the text beside it.
pub fn expect_seen(field: Str, cases: [(Str, Str)]) {
  for (value, expected) in cases { expect with_originals(as_seen(field, value)) == expected }
}
