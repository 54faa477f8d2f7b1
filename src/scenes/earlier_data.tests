// Starting on a data folder that an earlier release saved.
import server/scenarios { write_file }
import ../main {
  Setup, as_seen, field_of, json_reply, look_up, narrow_policy, receive, restart, watch,
  wide_policy, with_originals, with_stopped_broker,
}

with scenarios

// The build of commit b14aa4e saved these files, and their padding was then cut off. It knew the
// users Straße and José, and with separate accents Zoë and a long Korean one, each in that spelling
// alone. It sent acme an alias for [2001:db8::1]. Its backlog has only a record from fe80::1%eth0.
const earlier_data = embed "../../test/earlier_data/"

fn with_earlier_data(scene: fn()) {
  with_stopped_broker(() => {
    for (name, bytes) in earlier_data { write_file("data/{name}", bytes) }
    restart(variables: ["DATA_THERE=1"])
    expect watch("acme") == "OK 4"
    scene()
  })
}

test "names that an earlier release saved are hidden in their other spellings" {
  with_earlier_data(() => {
    for name in ["STRASSE", "Jose\u{301}", "Zoë", "한".repeat(30), "Stra%C3%9Fe"] {
      expect with_originals(as_seen("note", name)) == "‹{name}›"
    }
  })
}

test "the stand-ins that an earlier release sent still look up, and a name keeps its own" {
  with_earlier_data(() => {
    expect look_up("sasal-farok") == json_reply("[2001:db8::1]")
    expect as_seen("user", "Straße") == "muzot-bifal"
    expect as_seen("from", "[2001:db8::1]") == "[{as_seen("from", "2001:db8::1")}]"
  })
}

// These are what the release before loopback was shown sent on the same data.
const earlier_addresses: [(Str, Str)] = [
  ("48.148.247.23", "127.0.0.1"),
  ("6c6b:d49a:a759:121:7a12:c52b:bddd:b133", "::1"),
  ("127.0.0.1", "23.133.74.203"),
  ("::1", "4fda:c397:f6c4:6d93:b7f0:1950:519d:d38a"),
  ("10.0.0.1", "68.181.187.183"),
  ("2001:db8::1", "6414:83e2:5b2c:aa34:7f5d:8d9c:b28a:217c"),
]

test "an earlier release's reviewer keeps every address's stand-in, and a new one sees loopback" {
  with_earlier_data(() => {
    restart(Setup { reviewers: [("acme", wide_policy), ("cedar", narrow_policy)] })
    for reviewer in ["acme", "cedar"] { expect watch(reviewer) == "OK 4" }

    for (original, stand_in) in earlier_addresses {
      expect look_up(stand_in) == json_reply(original)
      expect as_seen("from", original) == stand_in
      is_shown = field_of(receive("cedar"), "from") == original
      expect is_shown == (original is "127.0.0.1" | "::1")
    }
  })
}

test "a domain can be listed on an earlier release's data" {
  with_earlier_data(() => {
    restart(Setup { domains: ["internal"] })
    expect watch("acme") == "OK 4"
    expect as_seen("user", "Straße@a.internal") == "muzot-bifal@{as_seen("from", "a.internal")}"
  })
}

test "a zone in an earlier release's backlog is known before any feed has read its record" {
  with_earlier_data(() => {
    expect with_originals(as_seen("note", "eth0 is down")) == "‹eth0› is down"
  })
}
