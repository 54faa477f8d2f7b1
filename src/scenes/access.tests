// Signing in, and what each role may do.
import server/scenarios { close, wait, write_bytes }
import ../main { publish, send, sign_in, watch, with_broker }

with scenarios

test "a token works only for its own role, and nothing runs after a refusal" {
  with_broker(() => {
    for line in [
      `PUBLISH {}`,
      "AUTH publisher",
      "AUTH publisher wrong",
      "AUTH publisher token-of-acme-0123",
      "AUTH team token-of-acme-0123",
      "AUTH team token-of-billing-0123",
      "AUTH reviewer token-of-billing-0123",
    ] {
      reply = write_bytes("stranger", "{line}\nPUBLISH \{}\n", 1s)
      expect reply.bytes() == "ERR denied\n"
      expect reply.is_closed()
      close("stranger")
    }

    expect publish(`{}`) == "OK 1"
  })
}

test "a reviewer can have eight connections, which doesn't limit any other" {
  with_broker(() => {
    for i in 0..8 { sign_in("acme-{i}", "reviewer", "acme") }
    expect send("ninth", "AUTH reviewer token-of-acme-0123") == "ERR busy"
    expect watch("birch") == "OK 1"

    close("acme-0")
    wait(1s)
    expect watch("acme") == "OK 1"
  })
}

test "a reviewer can't publish" {
  with_broker(() => {
    expect watch("acme", `PUBLISH {}`) == "ERR unknown"
    expect watch("birch") == "OK 1"
    expect send("birch", `PUBLISH {}`) == "ERR unknown"
    expect publish(`{}`) == "OK 1"
  })
}

test "nobody else can look up" {
  with_broker(() => {
    expect watch("acme", "LOOKUP acme 10.0.0.1") == "ERR unknown"
    expect send("publisher", "LOOKUP acme 10.0.0.1") == "ERR unknown"
  })
}
