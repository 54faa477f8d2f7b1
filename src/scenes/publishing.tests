// A publisher's side of the protocol.
import tasks
import server/scenarios { checkpoint, power_loss, send_sigterm, set_disk_fault, write_bytes }
import ../main { publish, restart, send, sign_in, with_broker }

with scenarios

test "records are numbered, and the numbers go on after a power failure" {
  with_broker(() => {
    expect publish(`{"action":"login"}`) == "OK 1"
    expect publish("nonsense") == "ERR not_json"
    expect publish(`{"user":{"name":"alice"}}`) == "ERR not_flat"
    expect publish(`{}`) == "OK 2"

    power_loss()
    restart()
    expect publish(`{}`) == "OK 3"
  })
}

// Python writes a file's name like this if it isn't UTF-8. Both would be read as "/\u{fffd}", and
// so would share a stand-in.
test "a record with half of a surrogate pair is refused, as other broken text is" {
  with_broker(() => {
    expect publish(each(`{"file":"/\udc80"}`, `{"file":"/\udc81"}`)) == "ERR not_json"
    broken = concat([`PUBLISH {"file":"/`, [0x80], "\"}\n"])
    expect write_bytes("publisher", broken, 1s).bytes() == "ERR not_json\n"
    expect publish(`{"file":"/\ud83d\ude00/\\udc80"}`) == "OK 1"
  })
}

test "records that are sent together are each answered, in order" {
  with_broker(() => {
    (last, reply) = each((`PUBLISH {}`, "OK 602"), ("HELLO", "ERR unknown"))
    lines = "PUBLISH \{}\nPUBLISH x\n" + "PUBLISH \{}\n".repeat(600) + last
    numbers = List.filled_by(600, i => "OK {i + 2}\n").join("")
    expect send("publisher", lines) == "OK 1\nERR not_json\n{numbers}{reply}"
  })
}

test "publishers that send at once each get a different number" {
  with_broker(() => {
    for i in 0..3 { sign_in("service-{i}", "publisher", "billing") }
    replies = simulate(only: [], () => tasks.map_index(3, i => send("service-{i}", `PUBLISH {}`)))
    expect replies.sorted() == ["OK 1", "OK 2", "OK 3"]
  })
}

test "a record that can't be saved isn't confirmed" {
  with_broker(() => {
    set_disk_fault(:full)
    expect publish(`{}`) == "ERR not_saved"
    set_disk_fault(:ok)
    expect publish(`{}`) == "OK 1"
  })
}

test "a line that isn't a command, or is too long, closes the connection" {
  with_broker(() => {
    (line, expected) = each(("HELLO", "ERR unknown\n"), ("x".repeat(65_537), "ERR too_long\n"))
    reply = write_bytes("publisher", "{line}\nPUBLISH \{}\n", 1s)
    expect reply.bytes() == expected
    expect reply.is_closed()
  })
}

test "a shutdown doesn't wait for an idle client" {
  with_broker(() => {
    expect publish(`{}`) == "OK 1"
    since = checkpoint()
    send_sigterm()
    expect since.exit_codes() == [0]
    expect checkpoint().at - since.at < 1000
  })
}
