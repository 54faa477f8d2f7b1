// A URL whose host is an address. scenes/domains.tests has those whose host is internal.
import ./samples { Form, Group, address_of, spelled_in }

// Each of these is written before or after a host, and has the split that it should get.
table User | text: Str   | split: Str {
  nobody   | ""          | ""
  name     | "bob@"      | "‹bob›@"
  password | "bob:p@ss@" | "‹bob:p@ss›@"
  known    | "Red Kite@" | "‹Red Kite›@"
  domain   | `CORP\bob@` | `‹CORP›\‹bob›@`
  address  | "10.9.9.9@" | "«10.9.9.9»@"
}

table Ending | text: Str         | split: Str {
  nothing    | ""                | ""
  path       | "/a/b?c"          | "/‹a›/‹b?c›"
  query      | "?to=bob@1.2.3.4" | "?‹to=bob@1.2.3.4›"
  fragment   | "#top/a"          | "#‹top›/‹a›"
  sentence   | "). Done"         | "). Done"
  quoted     | `\" left`         | `\" left`
}

test "whatever a URL has around its host, an address there is found as itself" (
  groups: [Group; 8],
  is_v4: Bool,
  form: Form,
  user: User,
  ending: Ending,
) {
  address = address_of(groups, is_v4)
  is_host = match form {
    :brackets | :port(_) => true
    :alone => is_v4
    :zone_in_brackets(_) | :zone_and_port(_, _) => not is_v4
    :prefix_length(_) | :zone(_) | :zone_and_prefix_length(_, _) => false
  }

  if not is_host { return }

  spelling = each("{address}", "{address}".upper_ascii(), "{address}".replace(".", "%2E"))
  host = spelled_in(form, spelling, zone => zone)
  found: Text = match form {
    :port(port) => "«{address}»:{port}"  // `marked` leaves out these brackets.
    else => spelled_in(form, "«{address}»", zone => "‹{zone}›")
  }

  expect marked("(at ssh://{user.text}{host}{ending.text}", ["Red Kite"])
    == "(at ssh://{user.split}{found}{ending.split}"
}

test "a known name across a URL's host leaves only the punctuation, and a port is shown" {
  names: [Str] = ["bob@10.0.0.1", "%2F", "1001"]
  expect marked("ssh://bob@10.0.0.1:1001 x://fe80::1%2F", names)
    == "ssh://‹bob›@«10.0.0.1»:1001 x://«fe80::1»%‹2F›"
}

test "a URL whose host isn't an address is a path like any other" {
  part = each(
    "bob@db.internal",
    "db?to=bob@10.0.0.1",
    "10.0.0.1@db",
    "10.0.0.1%2Fa",
    "10.0.0.1:x",
    "[::1",
  )
  expect marked("ssh://{part}/y") == "ssh://‹{part}›/‹y›"
}
