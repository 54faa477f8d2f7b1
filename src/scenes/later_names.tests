// Names that become known after a text has had them, so that a feed has to save their stand-ins.
import json
import server/scenarios { kill, power_loss, set_disk_fault, write_bytes }
import ../main {
  Setup, as_seen, field_of, json_reply, look_up, publish, receive, replay, restart, sign_in,
  usual_fields, watch, with_broker, with_originals,
}

with scenarios

fn note_words(line: Str) -> List<Text> { field_of(line, "note").words().map(word => copy word) }

// The three records go in one write, so both names are known before any feed reads the first.
fn publish_invitation() {
  records: [Str] = [`{"note":"Alice invited Bob"}`, `{"user":"alice"}`, `{"user":"bob"}`]
  expect publish(records.join("\nPUBLISH ")) == "OK 1\nOK 2\nOK 3"
}

test "each spelling gets a stand-in of its own, the same live as in a replay" {
  with_broker(() => {
    expect watch("acme") == "OK 1"
    publish_invitation()
    live = receive("acme")
    expect replay().join("\n") == live

    var aliases = Set<Text>()
    for reviewer in ["acme", "zeta"] {
      feed = replay(reviewer)
      expect with_originals(field_of(feed[0], "note"), reviewer) == "‹Alice› invited ‹Bob›"
      words = note_words(feed[0])
      aliases.extend([words[0], words[2], field_of(feed[1], "user"), field_of(feed[2], "user")])
    }

    expect aliases.size == 8
  })
}

test "such a stand-in outlasts a crash that comes right after it's sent" {
  with_broker(() => {
    expect watch("acme") == "OK 1"
    publish_invitation()
    first = copy receive("acme").lines()[0]
    if each(true, false) { kill() } else { power_loss() }

    restart()
    expect with_originals(field_of(first, "note")) == "‹Alice› invited ‹Bob›"
    expect watch("acme") == "OK 4"
    expect publish(`{"note":"Alice left"}`) == "OK 4"
    expect field_of(receive("acme"), "note") == "{note_words(first)[0]} left"
    expect replay()[0] == first
  })
}

test "a name that's added to the config gets a stand-in for each spelling in the backlog" {
  with_broker(() => {
    expect publish(`{"note":"deployed falcon and FALCON"}`) == "OK 1"
    restart(Setup { names: ["Falcon"] })
    expect with_originals(field_of(replay()[0], "note")) == "deployed ‹falcon› and ‹FALCON›"
  })
}

test "a path that starts with a later name gets stand-ins, and its parts don't become known" {
  with_broker(() => {
    expect publish(`{"note":"copied carol/plans to carol/drafts"}`) == "OK 1"
    expect publish(`{"user":"carol"}`) == "OK 2"
    feed = replay()
    expect with_originals(field_of(feed[0], "note")) == "copied ‹carol›/‹plans› to ‹carol›/‹drafts›"
    words = note_words(feed[0])
    expect look_up(words[1]) == json_reply("carol/plans")
    expect look_up(words[3]) == json_reply("carol/drafts")
    carol = field_of(feed[1], "user")
    expect words.count(word => word.starts_with("{carol}/")) == 2

    expect publish(`{"note":"no plans"}`) == "OK 3"
    expect replay()[2] == `RECORD 3 {"note":"no plans"}`
  })
}

test "a word that's no longer ordinary gets a stand-in" {
  with_broker(Setup { ordinary_words: ["ops"] }, () => {
    expect publish(`{"user":"ops","note":"OPS paged"}`) == "OK 1"
    restart()
    expect with_originals(field_of(replay()[0], "note")) == "‹OPS› paged"
  })
}

test "later names that overlap get one stand-in together" {
  with_broker(() => {
    expect publish(`{"note":"ask mary ann lee"}`) == "OK 1"
    expect publish(`{"user":["mary ann","ann lee"]}`) == "OK 2"
    expect with_originals(field_of(replay()[0], "note")) == "ask ‹mary ann lee›"
  })
}

test "declaring a field hides its names in the backlog's text too" {
  with_broker(() => {
    expect publish(`{"note":"ask dave","manager":"dave"}`) == "OK 1"
    restart(Setup { fields: usual_fields.replace("owner", "manager") })
    note = field_of(watch("acme", "WATCH 1"), "note")
    expect note != "ask dave"
    expect look_up(note.trim_prefix("ask ")) == `OK "dave"`
  })
}

test "a replay hides the escaped spelling of a name that became known later" {
  with_broker(() => {
    expect watch("acme") == "OK 1"
    expect as_seen("note", "to=carol%40corp.example") == "to=carol%40corp.example"
    _ = as_seen("user", "carol@corp.example")
    expect with_originals(field_of(replay()[0], "note")) == "to=‹carol%40corp.example›"
  })
}

// ## When a feed can't save

test "a feed ends with try_later if its stand-ins can't be saved, and skips nothing" {
  with_broker(() => {
    publish_invitation()
    set_disk_fault(each(:full, :error))
    sign_in("acme", "reviewer", "acme")
    reply = write_bytes("acme", "WATCH 1\n", 1s)
    expect reply.bytes() == "OK 1\nERR try_later\n"
    expect reply.is_closed()

    set_disk_fault(:ok)
    feed = replay()
    expect feed.size == 3
    kill()
    restart()
    expect with_originals(field_of(feed[0], "note")) == "‹Alice› invited ‹Bob›"
  })
}

test "a feed that can't save still sends the records before the one that needs it" {
  with_broker(() => {
    expect publish(`{"note":"hello"}`) == "OK 1"
    expect publish(`{"note":"hello Alice"}`) == "OK 2"
    expect publish(`{"user":"alice"}`) == "OK 3"
    set_disk_fault(:full)
    expect watch("acme", "WATCH 1") == "OK 1\nRECORD 1 \{\"note\":\"hello\"}\nERR try_later"
    expect watch("zeta", "WATCH 3").lines().map(line => line.first_bytes(8)) == ["OK 3", "RECORD 3"]

    set_disk_fault(:ok)
    expect with_originals(field_of(replay()[1], "note")) == "hello ‹Alice›"
  })
}

// ## Any history

// These are few, so that generated names often overlap, and differ only in case. None has a dash,
// so a word that has one is an alias.
table Word  | text: Str {
  ann       | "ann"
  ann_upper | "ANN"
  lee       | "Lee"
  ann_lee   | "ann lee"
  lee_bo    | "lee bo"
  bo        | "bo"
  path      | "bo/ann/plans"
}

type Words = List<Word> where it.size <= 4

type Step = note(Words) | user(Word) | crash(names: Words, ordinary_words: Words) | replay

type Steps = List<Step> where it.size <= 8

fn texts_of(words: [Word]) -> List<Text> { words.map(word => copy word.text) }

// What a scene has published, and the stand-ins that acme has been sent.
type History {
  records: List<(Text, Text)> = [],  // Each has one field, and its value.
  known: Set<Text> = Set(),
  ordinary_words: List<Text> = [],
  stand_ins: Map<Text, Text> = Map(),  // by the replies to their lookups
}

fn History.publish(edit self, field: Str, value: Str) {
  @records.push((field, value))
  expect publish(json.object().put(field, value).finish()) == "OK {@records.size}"
}

fn History.know(edit self, words: [Word]) {
  for word in words {
    @known.extend(word.text.lower_ascii().split('/').map(part => copy part))
  }
}

fn History.check_replay(edit self) {
  feed = replay()
  expect feed.size == @records.size
  for i, (field, value) in copy @records {
    seen = field_of(feed[i], field)
    expect with_originals(seen).replace("‹", "").replace("›", "") == value
    for word in seen.replace("/", " ").words() {
      if not word.has('-') { continue }
      reply = look_up(word)
      expect reply.starts_with("OK ") and @stand_ins.get_or_insert(reply, word) == word
    }

    shown = " {seen.lower_ascii().replace("/", " ")} "
    for name in @known {
      expect not shown.contains(" {name} ") or @ordinary_words.any(it => it.lower_ascii() == name)
    }
  }
}

test "however names become known, the team can restore each record from what a reviewer got" (
  steps: Steps,
) {
  with_broker(() => {
    var history = History {}
    for step in steps + [:replay] {
      match step {
        :note(words) => history.publish("note", texts_of(words).join(" "))
        :user(word) => {
          history.publish("user", word.text)
          history.know([word])
        }
        :crash(names, ordinary_words) => {
          power_loss()
          once_each = Set.of(texts_of(ordinary_words)).keys()  // The config can't repeat one.
          restart(Setup { names: texts_of(names), ordinary_words: once_each })
          history.know(names)
          history.ordinary_words = texts_of(ordinary_words)
          for reply, stand_in in history.stand_ins { expect look_up(stand_in) == reply }
        }
        :replay => history.check_replay()
      }
    }
  })
}
