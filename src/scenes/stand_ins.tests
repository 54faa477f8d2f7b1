// The stand-ins of accounts, paths and address fields, and looking them up.
import addr
import json
import server/scenarios { checkpoint, kill, power_loss }
import ../main {
  Setup, as_seen, expect_seen, field_of, json_reply, look_up, publish, receive, replay, restart,
  sample_record, send, usual_domains, watch, with_broker, with_originals,
}

with scenarios

test "each reviewer has stand-ins of its own, which outlast a power failure" {
  setup = Setup { ordinary_words: ["HOME"] }
  with_broker(setup, () => {
    for reviewer in ["acme", "birch"] { expect watch(reviewer) == "OK 1" }
    expect publish(sample_record) == "OK 1"
    (acme, birch) = (receive("acme"), receive("birch"))
    for original in ["alice", "10.1.2.3", "home", "plan"] { expect not acme.contains(original) }
    for field in ["user", "from"] { expect field_of(acme, field) != field_of(birch, field) }
    expect field_of(acme, "file").contains("/{field_of(acme, "user")}/")

    power_loss()
    restart(setup)
    expect watch("acme") == "OK 2"
    expect publish(sample_record) == "OK 2"
    expect receive("acme") == acme.replace("RECORD 1", "RECORD 2")
  })
}

test "lists, numbers and hosts are replaced too" {
  with_broker(() => {
    expect watch("acme") == "OK 1"
    expect publish(`{"user":"1001","from":"db.internal","file":"bob"}`) == "OK 1"
    first = receive("acme")
    (id, host, bob) = (field_of(first, "user"), field_of(first, "from"), field_of(first, "file"))
    expect [id, host, bob].all(alias => alias.size == 11 and alias[5] == '-')

    expect publish(`{"user":[1001,"bob",null,"db.internal"],"from":null}`) == "OK 2"
    expect receive("acme")
      == "RECORD 2 \{\"user\":[\"{id}\",\"{bob}\",null,\"{host}\"],\"from\":null}"
  })
}

test "addresses in one network are replaced by addresses in one network" {
  with_broker(() => {
    expect watch("acme") == "OK 1"
    for from in ["10.1.2.3", "10.1.2.200"] { _ = publish(json.object().put("from", from).finish()) }
    [first, second] = receive("acme").lines().filter_map(line => addr.parse(field_of(line, "from")))
      else panic("two addresses were expected")
    expect addr.Net.new(first, 24) == addr.Net.new(second, 24)
    expect addr.Net.new(first, 25) != addr.Net.new(second, 25)
  })
}

// ## Addresses with something attached

test "an address in brackets or with a zone gets its usual stand-in, and the zone becomes known" {
  with_broker(() => {
    expect watch("acme") == "OK 1"
    (global, local) = (as_seen("from", "2001:db8::1"), as_seen("from", "fe80::1"))
    for (value, expected) in [
      ("[2001:db8::1]", "[{global}]"),
      ("fe80::1%eth0", "{local}%‹eth0›"),
      ("[fe80::1%eth0]:22", "[{local}%‹eth0›]:22"),
    ] {
      seen = as_seen("from", value)
      expect with_originals(seen) == expected
      expect look_up(seen) == json_reply(value)
    }

    expect with_originals(as_seen("note", "via fe80::1%eth0")) == "via {local}%‹eth0›"
  })
}

test "each address in a list gets its usual stand-in, and the team can look up the whole list" {
  with_broker(() => {
    expect watch("acme") == "OK 1"
    (first, second) = (as_seen("from", "10.0.0.1"), as_seen("from", "10.0.0.2"))
    seen = as_seen("from", "10.0.0.1, 10.0.0.2:443,2001:DB8::1")
    expect seen == "{first}, {second}:443,{as_seen("from", "2001:db8::1")}"
    expect look_up(seen) == json_reply("10.0.0.1, 10.0.0.2:443,2001:db8::1")
    expect with_originals(as_seen("from", "10.0.0.1, unknown")) == "‹10.0.0.1, unknown›"
  })
}

// ## Loopback addresses

test "a loopback address reaches each reviewer as it is and looks up to itself, even after a kill" {
  with_broker(() => {
    expect watch("acme") == "OK 1"
    hosts: List<Text> = ["127.0.0.1", "127.0.0.53", "127.255.255.254", "::1"]
    for host in hosts { expect as_seen("from", host) == host }
    expect as_seen("from", "0:0:0:0:0:0:0:1") == "::1"

    if each(false, true) {
      kill()
      restart()
      expect watch("acme").starts_with("OK ")
    }

    for reviewer in ["acme", "zeta"] {
      expect replay(reviewer).map(line => field_of(line, "from")) == hosts + ["::1"]
      expect look_up("127.0.0.53", reviewer) == `OK "127.0.0.53"`
    }
  })
}

test "it keeps what's attached to it, but a zone is still a name" {
  with_broker(() => {
    expect watch("acme") == "OK 1"
    for host in ["127.0.0.1:5432", "[::1]:22", "127.0.0.0/8", "127.0.0.1, ::1", "[::1]"] {
      expect as_seen("from", host) == host
      expect look_up(host) == json_reply(host)
    }

    seen = as_seen("from", "::1%lo0")
    expect with_originals(seen) == "::1%‹lo0›"
    expect look_up(seen) == json_reply("::1%lo0")

    mixed = as_seen("from", "127.0.0.1, 10.0.0.1")
    expect mixed == "127.0.0.1, {as_seen("from", "10.0.0.1")}"
    expect look_up(mixed) == json_reply("127.0.0.1, 10.0.0.1")
  })
}

test "text shows it in its standard spelling, and hides the names around it" {
  with_broker(() => {
    expect watch("acme") == "OK 1"
    for user in ["alice", "1001", "127"] { _ = as_seen("user", user) }
    expect_seen("note", [
      (
        "Accepted password for alice from 127.0.0.1 port 51234",
        "Accepted password for ‹alice› from 127.0.0.1 port 51234",
      ),
      ("GET http://[::1]:8080/osprey", "GET http://[::1]:8080/‹osprey›"),
      ("ip=%3A%3A1", "ip=::1"),
      ("127%2E0%2E0%2E1 0::1", "127.0.0.1 ::1"),
      ("alice@127.0.0.1:1001", "‹alice›@127.0.0.1:‹1001›"),
      ("127.0.0.1/osprey", "127.0.0.1/‹osprey›"),
      ("ssh://bob:pw@127.0.0.1?x=1", "ssh://‹bob:pw›@127.0.0.1?‹x=1›"),
    ])
  })
}

test "it's shown as a part of an account or a path, and as the user of an email address" {
  with_broker(Setup { domains: each([], usual_domains) }, () => {
    expect watch("acme") == "OK 1"
    expect as_seen("user", "127.0.0.1") == "127.0.0.1"
    seen = as_seen("file", "/spool/127.0.0.1/x")
    expect with_originals(seen) == "/‹spool›/127.0.0.1/‹x›"
    expect look_up(seen) == json_reply("/spool/127.0.0.1/x")

    restart(Setup { domains: usual_domains })
    expect watch("acme").starts_with("OK ")
    email = as_seen("user", "127.0.0.1@a.internal")
    expect with_originals(email) == "127.0.0.1@‹a›.‹internal›"
    expect look_up(email) == json_reply("127.0.0.1@a.internal")
  })
}

test "what only resembles a loopback address is still replaced" {
  with_broker(() => {
    expect watch("acme") == "OK 1"
    expect_seen("from", [("localhost", "‹localhost›")])
    expect_seen("user", [("0::1", "‹0::1›")])
    expect_seen("note", [("127.0.0.1.443", "‹127.0.0.1.443›")])

    mapped = as_seen("from", "::ffff:127.0.0.1")
    expect not mapped.contains("127.0.0.1") and not mapped.contains("7f00:1")
    expect look_up(mapped) == json_reply("::ffff:127.0.0.1")
  })
}

test "a policy that doesn't mention a field drops its loopback address" {
  with_broker(Setup { reviewers: [("birch", `{"user": "replace"}`)] }, () => {
    expect watch("birch") == "OK 1"
    expect publish(`{"from":"127.0.0.1"}`) == "OK 1"
    expect receive("birch") == `RECORD 1 {}`
  })
}

test "no other network is sent as the loopback one" {
  with_broker(() => {
    expect watch("acme") == "OK 1"
    hosts = List.filled_by(256, i => "{i}.0.0.1").join(",")
    seen = as_seen("from", hosts)
    for i, host in seen.split(',').list() { expect host.starts_with("127.") == (i == 127) }
    expect look_up(seen) == json_reply(hosts)
  })
}

// ## Lookups

test "the team finds the original behind each stand-in, even once the reviewer has been removed" {
  with_broker(() => {
    expect watch("acme") == "OK 1"
    expect publish(sample_record) == "OK 1"
    seen = receive("acme")

    restart(Setup { fields: `{}`, reviewers: [("birch", `{}`)] })
    expect send("removed", "AUTH reviewer token-of-acme-0123") == "ERR denied"

    since = checkpoint()
    for field in ["user", "from", "file"] {
      original = field_of(sample_record, field)
      expect look_up(field_of(seen, field)) == "OK \"{original}\""
    }

    expect since.was_logged("looked up")
    expect not since.was_logged("alice")
    expect look_up(field_of(seen, "user"), "birch") == "ERR not_found"
    expect look_up(field_of(seen, "user"), "cedar") == "ERR no_reviewer"
    expect look_up("alice") == "ERR not_found"
    expect send("team", "LOOKUP acme") == "ERR unknown"
  })
}
