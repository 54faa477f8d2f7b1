// These tests run the real main on a simulated network, disk and clock.
import tasks
import server/scenarios { checkpoint, power_loss, send_sigterm, set_disk_fault, start, write_bytes }

with scenarios

fn with_broker(scene: fn()) {
  scenarios.run(main, settings: ["--listen", "127.0.0.1:8090"], scene)
}

// Sends a line on the named connection, which stays open, and returns the lines that come back.
fn send(connection: Str, line: Str) -> Text {
  write_bytes(connection, "{line}\n", 10s).bytes().utf8_lossy().trim_end()
}

fn publish(record: Str) -> Text { send("publisher", "PUBLISH {record}") }

// ## Publishing

test "records are numbered, and the numbers go on after a power failure" {
  with_broker(() => {
    expect publish(`{"action":"login"}`) == "OK 1"
    expect publish("nonsense") == "ERR not_json"
    expect publish(`{"user":{"name":"alice"}}`) == "ERR not_flat"
    expect publish(`{}`) == "OK 2"

    power_loss()
    start([])
    expect send("again", `PUBLISH {}`) == "OK 3"
  })
}

test "publishers that send at once each get a different number" {
  with_broker(() => {
    replies = simulate(only: [], () => tasks.map_index(3, i => send("service-{i}", `PUBLISH {}`)))
    expect replies.sorted() == ["OK 1", "OK 2", "OK 3"]
  })
}

test "a record that can't be saved isn't confirmed" {
  with_broker(() => {
    set_disk_fault(:full)
    expect publish(`{}`) == "ERR not_saved"
    set_disk_fault(:ok)
    expect publish(`{}`) == "OK 1"
  })
}

test "a line that isn't a command, or is too long, closes the connection" {
  with_broker(() => {
    (line, expected) = each(("HELLO", "ERR unknown\n"), ("x".repeat(65_537), "ERR too_long\n"))
    reply = write_bytes("publisher", "{line}\nPUBLISH \{}\n", 1s)
    expect reply.bytes() == expected
    expect reply.is_closed()
  })
}

test "a shutdown doesn't wait for an idle client" {
  with_broker(() => {
    expect publish(`{}`) == "OK 1"
    since = checkpoint()
    send_sigterm()
    expect since.exit_codes() == [0]
    expect checkpoint().at - since.at < 1000
  })
}
