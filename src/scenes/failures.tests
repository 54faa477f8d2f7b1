// Races, crashes, full disks and backups.
import json
import tasks
import server/scenarios {
  checkpoint, kill, main_host, power_loss, send_sigterm, set_disk_fault, start, write_bytes_until,
  write_file,
}
import ../main {
  Setup, as_seen, field_of, json_reply, look_up, publish, receive, replay, restart, sample_record,
  send, sign_in, watch, with_broker, with_originals,
}
import ../samples { crowd }

with scenarios

fn record_of(user: Str) -> Text { json.object().put("action", user).put("user", user).finish() }

// The first two have the same hash, so each one's number depends on which is saved first.
const rivals: [Str] = ["user90137", "user118756", "user90137"]

test "names that are published at once each get one stand-in, in feeds that miss nothing" {
  with_broker(() => {
    for i in 0..3 { sign_in("service-{i}", "publisher", "billing") }
    expect watch("acme") == "OK 1"
    sign_in("joining", "reviewer", "acme")

    (_, joined) = simulate(
      only: [],
      () => tasks.all(
        () => tasks.map_index(3, i => send("service-{i}", "PUBLISH {record_of(rivals[i])}")),
        () => send("joining", "WATCH 1"),
      ),
    )

    feed = receive("acme")
    expect "{joined}\n{receive("joining")}".trim_end() == "OK 1\n{feed}"
    expect feed.lines().size == 3
    expect Set.of(feed.lines().map(line => field_of(line, "user"))).size == 2
    for i, line in feed.lines() {
      expect line.starts_with("RECORD {i + 1} ")
      expect look_up(field_of(line, "user")) == json_reply(field_of(line, "action"))
    }
  })
}

// The last few need the numbering's key.
test "names that were chosen for their hashes keep their stand-ins through a power failure" {
  with_broker(() => {
    expect watch("acme") == "OK 1"
    path = crowd.words().list().join("/")
    expect publish(json.object().put("file", path).finish()) == "OK 1"
    seen = receive("acme")

    power_loss()
    restart()
    expect watch("acme", "WATCH 1") == "OK 1\n{seen}"
    expect look_up(field_of(seen, "file")) == json_reply(path)
  })
}

test "whatever fails, a record that was confirmed or sent is kept, with the same stand-ins" {
  with_broker(() => {
    expect watch("acme") == "OK 1"
    (reply, seen) = simulate(() => (publish(record_of(rivals[0])), receive("acme")))

    // If the first name had been forgotten, this one would take its number.
    sign_in("later", "publisher", "billing")
    later_reply = send("later", "PUBLISH {record_of(rivals[1])}")
    power_loss()
    restart()

    feed = records_in(watch("acme", "WATCH 1"))
    users = feed.map(line => field_of(line, "action"))
    if reply == "OK 1" or seen != "" { expect users.size == 2 }
    if reply == "ERR not_saved" { expect users.size == 1 }
    if seen != "" { expect feed[0] == seen }
    expect later_reply == "OK {users.size}"

    for i, line in feed {
      expect look_up(field_of(line, "user")) == json_reply(users[i])
    }
  })
}

// Each rival is found in this text once it's known in capitals, and gets its number from a feed.
fn publish_rivals_in_text() {
  for i in 0..2 {
    expect publish("\{\"note\":\"{rivals[i]}\"}") == "OK {i + 1}"
  }

  expect publish(`{"user":["USER90137","USER118756"]}`) == "OK 3"
}

test "whatever fails while feeds save stand-ins, those that were sent are kept" {
  with_broker(() => {
    publish_rivals_in_text()
    for reviewer in ["acme", "zeta"] { sign_in(reviewer, "reviewer", reviewer) }

    // The second begins at the second record, so either rival may get its number first.
    reviewers: [Str] = ["acme", "zeta"]
    replies = simulate(() => tasks.map_index(2, i => {
      write_bytes_until(reviewers[i], "WATCH {i + 1}\n", 1m, reply => reply.contains("RECORD 3"))
    }))

    power_loss()
    restart()
    feeds = replies.map(reply => records_in(reply.bytes().utf8_lossy()))
    for first, feed in feeds {
      expect feed.size == 3 - first or replies[first].is_closed()
      for i, line in feed.first_items(2 - first) {
        expect with_originals(field_of(line, "note"), reviewers[first]) == "‹{rivals[first + i]}›"
      }
    }

    for first, feed in feeds {
      expect replay(reviewers[first])[first..].first_items(feed.size) == feed
    }
  })
}

fn records_in(feed: Str) -> List<Text> {
  feed.lines().filter(line => line.starts_with("RECORD ")).map(line => copy line)
}

test "a name that becomes known while a feed saves gets its stand-in too" {
  with_broker(() => {
    expect publish(`{"note":"Alice invited Bob"}`) == "OK 1"
    expect publish(`{"user":"alice"}`) == "OK 2"
    sign_in("acme", "reviewer", "acme")
    (begun, reply) = simulate(
      only: [],
      () => tasks.all(() => send("acme", "WATCH 1"), () => publish(`{"user":"bob"}`)),
    )

    expect reply == "OK 3"
    feed = records_in("{begun}\n{receive("acme")}")
    expect feed.size == 3
    expect with_originals(field_of(feed[0], "note")) is "‹Alice› invited ‹Bob›"
      | "‹Alice› invited Bob"
    expect with_originals(field_of(replay()[0], "note")) == "‹Alice› invited ‹Bob›"
  })
}

test "a record may leave the backlog while a feed saves its stand-ins" {
  // A small backlog keeps each run short, so that more orders of the tasks are tried.
  with_broker(Setup { backlog_bytes: 1800 }, () => {
    expect publish(`{"note":"Alice"}`) == "OK 1"
    expect publish(`{"owner":"alice"}`) == "OK 2"
    large = `{"other":"` + "x".repeat(200) + `"}`
    for number in 3..=7 { expect publish(large) == "OK {number}" }
    sign_in("acme", "reviewer", "acme")
    (begun, reply) =
      simulate(only: [], () => tasks.all(() => send("acme", "WATCH 1"), () => publish(large)))

    expect reply == "OK 8"
    feed = "{begun}\n{receive("acme")}"
    records = records_in(feed)
    expect records.last_items(5) == List.filled_by(5, i => "RECORD {i + 4} \{}")
    if not feed.contains("LOST 1 3\n") {
      expect records.size == 8 and look_up(field_of(records[0], "note")) == `OK "Alice"`
    }
  })
}

test "a backup that's restored lacks what came later, but a later name gets its stand-in again" {
  with_broker(() => {
    expect watch("acme") == "OK 1"
    alice = as_seen("user", "alice")
    send_sigterm()
    backup = main_host().edit_disk(disk => copy disk.files)

    restart()
    expect watch("acme") == "OK 2"
    bob = as_seen("user", "bob")
    send_sigterm()
    main_host().edit_disk(disk => { disk.files = backup })

    restart()
    expect look_up(alice) == json_reply("alice")
    expect look_up(bob) == "ERR not_found"
    expect watch("acme") == "OK 2"
    expect publish(`{"user":"bob"}`) == "OK 2"
    expect field_of(receive("acme"), "user") == bob
  })
}

test "the broker starts on a full disk, and the team can still look up" {
  setup = Setup { names: ["Falcon"] }
  with_broker(setup, () => {
    expect watch("acme") == "OK 1"
    expect publish(sample_record) == "OK 1"
    seen = receive("acme")

    kill()
    set_disk_fault(:full)
    restart(setup)
    expect look_up(field_of(seen, "user")) == `OK "alice"`
    expect watch("acme", "WATCH 1") == "OK 1\n{seen}"
  })
}

// If the last save ended near the edge of a sector, the store is read-only until it has room.
test "it starts on a full disk wherever its last save ended, unless its config has more to save" {
  padding = "x".repeat(8 * each(0..64))
  setup = Setup { names: ["Falcon"] }
  with_broker(setup, () => {
    expect publish(json.object().put("action", padding).finish()) == "OK 1"
    kill()
    set_disk_fault(:full)
    restart(setup)

    kill()
    for more in [Setup { names: ["Falcon", "Osprey"] }, Setup { ..setup, domains: ["internal"] }] {
      write_file("config.json", more.config_file())
      since = checkpoint()
      start([])
      expect since.exit_codes() == [1]
    }
  })
}
