// Which records and fields a reviewer gets, live and in a replay.
import json
import tasks
import server/scenarios { checkpoint, close, kill, power_loss, send_sigterm, set_disk_fault, wait }
import ../main {
  Setup, field_of, narrow_policy, publish, receive, restart, send, sign_in, watch, wide_policy,
  with_broker,
}

with scenarios

// ## Live feeds

test "each reviewer gets new records, with only the fields that its policy keeps" {
  with_broker(() => {
    expect publish(`{"action":"early"}`) == "OK 1"
    expect watch("acme") == "OK 2"
    expect watch("birch") == "OK 2"
    expect publish(`{"action":"login","secret":7,"Action":"x","other":"y"}`) == "OK 2"
    expect receive("acme") == `RECORD 2 {"action":"login"}`
    expect receive("birch") == `RECORD 2 {"secret":7}`
  })
}

test "what a reviewer gets doesn't depend on the fields that it may not see" (a: Text, b: Text) {
  with_broker(() => {
    expect watch("birch") == "OK 1"
    for value in [a, b] {
      var record = json.object().put("user", "alice").put("from", "10.0.0.1").put("secret", 7)
      if value != "" {
        for field in ["action", "owner", "file", "note", "other"] {
          record = record.put(field, value.first_bytes(1_000))
        }
      }

      expect publish(record.finish()).starts_with("OK ")
    }

    [first, second] = receive("birch").lines() else panic("two records were expected")
    expect first.replace("RECORD 1 ", "RECORD 2 ") == second
  })
}

test "a quiet feed stays open, and doesn't hold up a shutdown" {
  with_broker(() => {
    expect watch("acme") == "OK 1"
    wait(1h, jumps: 10)
    sign_in("later", "publisher", "billing")
    expect send("later", `PUBLISH {}`) == "OK 1"
    expect receive("acme") == `RECORD 1 {}`

    since = checkpoint()
    send_sigterm()
    expect since.exit_codes() == [0]
    expect checkpoint().at - since.at < 1000
  })
}

test "a reviewer that stops reading holds nobody up, and loses nothing" {
  with_broker(() => {
    expect watch("acme") == "OK 1"
    expect watch("birch") == "OK 1"
    large = `{"action":"` + "x".repeat(60_000) + `"}`
    for number in 1..=4 {
      expect publish(large) == "OK {number}"
      expect receive("birch") == "RECORD {number} \{}"
    }

    expect receive("acme") == List.filled_by(4, i => "RECORD {i + 1} {large}").join("\n")
  })
}

// ## Catching up

test "a reviewer can go on from where it stopped" {
  with_broker(() => {
    for number in 1..=3 { expect publish("\{\"action\":{number}}") == "OK {number}" }
    expect watch("acme", "WATCH 2") == "OK 2\nRECORD 2 \{\"action\":2}\nRECORD 3 \{\"action\":3}"

    for (request, reply) in [
      ("WATCH 4", "OK 4"),
      ("WATCH 5", "ERR future"),
      ("WATCH -1", "ERR unknown"),
    ] {
      expect watch("birch", request) == reply
      close("birch")
    }
  })
}

// A padded record fills half a batch. A mention holds a feed up once its name has been introduced.
type Event = plain | padded | mention | introduction | read(Bool) | reconnect(Bool) | crash
type Events = List<Event> where it.size <= 10

// A reviewer that goes on from where it stopped. Only it may see `own_field`, which has the number.
type Follower { name: Text, own_field: Text, next: Int = 1, is_watching: Bool = false }

fn Follower.read(edit self) {
  feed = if @is_watching { receive(@name) } else { watch(@name, "WATCH {@next}") }
  if not @is_watching { expect feed.lines()[0] == "OK {@next}" }
  for line in feed.lines()[if @is_watching { 0 } else { 1 }..] {
    expect line.starts_with("RECORD {@next} \{\"{@own_field}\":{@next}")
    expect line.count("action") + line.count("secret") == 1
    @next += 1
  }

  @is_watching = true
}

fn Follower.leave(edit self) {
  if @is_watching { close(@name) }
  @is_watching = false
}

test "however reviewers come and go, each gets its own view of every record, once and in order" (
  events: Events,
) {
  with_broker(() => {
    var followers = [
      Follower { name: "acme", own_field: "action" },
      Follower { name: "birch", own_field: "secret" },
    ]
    var next = 1, newcomer = 0
    for event in events + [:read(false), :read(true)] {
      rest: Text? = match event {
        :plain => ""
        :padded => ",\"other\":\"{"x".repeat(9_000)}\""
        :mention => ",\"note\":\"GUEST{newcomer}\""
        :introduction => ",\"owner\":\"guest{newcomer}\""
        else => none
      }

      if rest is some(fields) {
        expect publish("\{\"action\":{next},\"secret\":{next}{fields}}") == "OK {next}"
        next += 1
      }

      match event {
        :introduction => newcomer += 1
        :read(is_second) => {
          edit follower = followers[if is_second { 1 } else { 0 }]
          follower.read()
          expect follower.next == next
        }
        :reconnect(is_second) => followers[if is_second { 1 } else { 0 }].leave()
        :crash => {
          power_loss()
          restart()
          for edit follower in followers { follower.is_watching = false }
        }
        :plain | :padded | :mention => {}
      }
    }
  })
}

test "a new reviewer can't read what was published before it came" {
  with_broker(() => {
    expect publish(`{"action":"before"}`) == "OK 1"
    restart(Setup { reviewers: [("cedar", wide_policy)] })
    expect publish(`{"action":"after"}`) == "OK 2"
    expect watch("cedar", "WATCH 0") == "OK 2\nRECORD 2 \{\"action\":\"after\"}"
  })
}

test "a reviewer that's put back replays what it missed, with its stand-ins and today's policy" {
  with_broker(() => {
    expect publish(`{"user":"alice","from":"10.0.0.1"}`) == "OK 1"
    first = watch("acme", "WATCH 1")

    restart(Setup { reviewers: [("birch", narrow_policy)] })
    expect publish(`{"user":"alice"}`) == "OK 2"

    restart()
    expect watch("acme", "WATCH 1") == "{first}\nRECORD 2 \{\"user\":\"{field_of(first, "user")}\"}"

    restart(Setup { reviewers: [("acme", `{"from": "keep"}`)] })
    expect watch("acme", "WATCH 1") == "OK 1\nRECORD 1 \{\"from\":\"10.0.0.1\"}\nRECORD 2 \{}"
  })
}

// ## Records that leave the backlog

const small_backlog = Setup { backlog_bytes: 300_000 }

test "a reviewer is told which records have left the backlog" {
  with_broker(small_backlog, () => {
    large = `{"other":"` + "x".repeat(59_000) + `"}`
    for number in 1..=7 { expect publish(large) == "OK {number}" }
    expect watch("acme", "WATCH 1").lines().join(", ")
      == `OK 1, LOST 1 2, RECORD 3 {}, RECORD 4 {}, RECORD 5 {}, RECORD 6 {}, RECORD 7 {}`
  })
}

test "a feed that falls behind the backlog is told just what it missed, and goes on" {
  with_broker(small_backlog, () => {
    expect watch("acme") == "OK 1"
    large = `{"action":"` + "x".repeat(59_000) + `"}`
    for number in 1..=12 { expect publish(large) == "OK {number}" }

    // The backlog has room for five, and the connection took the first few before it filled up.
    lines = receive("acme").replace(" {large}", "").lines().map(line => copy line)
    sent = lines.size - 6
    expect sent > 0
    expect lines
      == List.filled_by(sent, i => "RECORD {i + 1}")
        + ["LOST {sent + 1} 7"]
        + List.filled_by(5, i => "RECORD {i + 8}")
  })
}

test "a backlog of no bytes keeps the latest record, and grows again once it may" {
  with_broker(Setup { backlog_bytes: 0 }, () => {
    for number in 1..=3 { expect publish(`{}`) == "OK {number}" }
    feed = watch("acme", "WATCH 1")
    expect feed == "OK 1\nLOST 1 2\nRECORD 3 \{}"

    restart()
    expect publish(`{}`) == "OK 4"
    expect watch("acme", "WATCH 1") == "{feed}\nRECORD 4 \{}"
  })
}

// Fills a backlog that takes a few steps to shrink to `small_backlog`, and stops the broker.
fn with_large_backlog(scene: fn()) {
  with_broker(Setup { backlog_bytes: 4_000_000 }, () => {
    large = `{"other":"` + "x".repeat(59_000) + `"}`
    for number in 1..=50 { expect publish(large) == "OK {number}" }
    kill()
    scene()
  })
}

fn expect_only_latest(next: Int) {
  records = List.filled_by(next - 46, i => "RECORD {i + 46} \{}")
  expect watch("acme", "WATCH 1") == "OK 1\nLOST 1 45\n{records.join("\n")}"
}

test "a backlog shrinks to a lower setting though nothing is published, once the disk allows" {
  with_large_backlog(() => {
    set_disk_fault(each(:ok, :full))
    restart(small_backlog)
    set_disk_fault(:ok)
    wait(10s)
    expect_only_latest(51)
  })
}

test "records are published and sent while it shrinks, and a stop partway changes nothing" {
  with_large_backlog(() => {
    set_disk_fault(:slow(500ms))
    restart(small_backlog)
    sign_in("acme", "reviewer", "acme")
    (reply, feed) = tasks.all(() => publish(`{}`), () => send("acme", "WATCH 1"))
    expect reply == "OK 51"

    // The feed has each record or says that it's lost, and the backlog hasn't finished shrinking.
    var next = 1
    for line in feed.lines()[1..] {
      [word, first, last] = line.words().list() else panic("it has three words")
      expect first == "{next}"
      next = (if word == "LOST" { last.to_int() else 0 } else { next }) + 1
    }

    expect next > 50 and feed.contains("RECORD 45 ")

    match each(0..3) {
      0 => kill()
      1 => power_loss()
      else => send_sigterm()
    }

    set_disk_fault(:ok)
    restart(small_backlog)
    expect publish(`{}`) == "OK 52"
    wait(10s)
    expect_only_latest(53)
  })
}
