import ./pieces { split_address }

const sample = Disguise { address_key: [1; 16], alias_key: [2; 16] }

// Numbers the pieces' names first, as publishing does.
fn hide_all(disguise: Disguise, pieces: [Piece], edit numbering: Numbering) -> Text {
  for piece in pieces {
    if piece is :name(name) { numbering.add(name) }
  }

  disguise.stand_in(pieces, numbering)
}

// There are few parts, so that generated paths often overlap.
table Part     | text: Str {
  empty        | ""
  here         | "."
  above        | ".."
  srv          | "srv"
  srv_upper    | "SRV"
  srv_longer   | "srv2"
  digit        | "8"
  v4           | "10.0.0.0"
  v4_with_port | "10.0.0.0:22"
  v4_odd_port  | "10.0.0.0:022"
  v6           | "::1"
  v6_respelled | "0::1"
  v6_with_port | "[::1]:22"
}

fn path_of(parts: [Part]) -> Text { parts.map(part => part.text).join("/") }

test "replaced paths keep their ancestry, and lead back to their originals" (
  disguise: Disguise,
  common: List<Part>,
  rest_of_a: List<Part>,
  rest_of_b: List<Part>,
) {
  var numbering = Numbering()
  (a, b) = (path_of(common + rest_of_a), path_of(common + rest_of_b))
  hidden_a = hide_all(disguise, split_path(a), edit numbering)
  hidden_b = hide_all(disguise, split_path(b), edit numbering)

  expect (hidden_a == hidden_b) == (a == b)
  expect hidden_b.starts_with("{hidden_a}/") == b.starts_with("{a}/")
  expect disguise.original(hidden_a, numbering, Domains()) == a
  expect not hidden_a.contains("srv")
}

test "a backslash separates parts too, and is kept" {
  var numbering = Numbering()
  unix = hide_all(sample, split_path("C:/Users/alice"), edit numbering)
  expect hide_all(sample, split_path(`C:\Users\alice`), edit numbering) == unix.replace("/", `\`)
}

test "any text can be a path" (path: Text) {
  var numbering = Numbering()
  hidden = hide_all(sample, split_path(path), edit numbering)
  expect sample.original(hidden, numbering, Domains()) == path
}

fn hide_address(text: Str) -> Text {
  sample.stand_in(split_address(text) else panic("it isn't an address"), Numbering())
}

test "an address has one stand-in, however it's written, and keeps its port or prefix length" {
  (v4, v6) = (hide_address("10.0.0.1"), hide_address("2001:db8::1"))
  expect hide_address("2001:DB8:0:0:0:0:0:1") == v6
  expect sample.stand_in(split_path("/10.0.0.1/"), Numbering()) == "/{v4}/"

  for (original, hidden) in [
    ("10.0.0.1:22", "{v4}:22"),
    ("10.0.0.1/8", "{v4}/8"),
    ("[2001:db8::1]:22", "[{v6}]:22"),
    ("2001:db8::1/64", "{v6}/64"),
  ] {
    expect hide_address(original) == hidden
    expect sample.original(hidden, Numbering(), Domains()) == original
  }
}

// If this changes, every reviewer's stand-ins change with it.
test "a path's stand-in is the same in every release" {
  var numbering = Numbering()
  expect hide_all(sample, split_path(`/srv/../10.0.0.1:22\[::1]:22/0::1`), edit numbering)
    == `/kovuv-dotik/../33.193.112.98:22\[2cb7:55ef:3356:fbd8:3810:e916:269d:1492]:22/govul-kiduf`
}

test "a prefix length or a port can't carry a name" {
  expect split_address(each("10.0.0.1/alice", "10.0.0.1/48211", "10.0.0.1:alice")) is none
}

test "a name without a number has no stand-in, and a made-up stand-in isn't found" {
  expect sample.stand_in(split_path("/alice"), Numbering()) fails Unnumbered {}
  expect sample.original(each("[hidden]", "lusab-babad", "alice"), Numbering(), Domains()) is none
}
