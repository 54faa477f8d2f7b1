import addr { Addr }
import ./policies { Action, Kind }
import ./records
import ./samples { Form, spelled_in }

// Returns what a policy that does this to the field "x" shows of a record.
fn seen(record: Str, action: Action?, kind: Kind) -> Text {
  config = Config { fields: Map.of_pairs([("x", kind)]), reviewers: Map() }
  var policy = Policy(), names = Names()
  if action is some(chosen) { policy["x"] = chosen }
  names.learn(records.parse(record), config)
  view(records.parse(record), Viewer { policy, disguise: Disguise.random() }, names, config).json()
}

test "a field is sent as it was only if it's kept, and left out only if it's dropped" {
  kind = each(Kind.all)
  record = each(`{"x":"/srv"}`, `{"x":"10.0.0.1"}`, `{"x":[null,"[2001:db8::1]:22"]}`)
  expect seen(record, :keep, kind) == record
  expect seen(record, each(none, some(Action.drop)), kind) == `{}`

  replaced = seen(record, :replace, kind)
  expect replaced.starts_with(`{"x":`) and replaced != record
}

// ## Addresses with something attached

// Learns a value, and returns what a reviewer gets for it.
fn sent_for(value: Str, kind: Kind, disguise: Disguise, edit names: Names) -> Text {
  config = Config { fields: Map.of_pairs([("x", kind)]), reviewers: Map() }
  field = Field { name: "x", value: :one(:text(value)) }
  names.learn(Record { fields: [field] }, config)
  replaced(field, disguise, names, config).value.texts()[0]
}

data Item { address: Addr, form: Form, is_upper: Bool, spaces_before: u8, spaces_after: u8 }
type Items = List<Item> where 1 <= it.size <= 5

fn listed(items: [Item], write: fn(Item) -> Text) -> Text {
  items
    .map(
      item => " ".repeat(item.spaces_before % 3) + write(item) + " ".repeat(item.spaces_after % 3)
    )
    .join(",")
    .trim()
}

test "in any form and in any list, an address is sent as it is alone, and the team finds the whole" (
  disguise: Disguise,
  items: Items,
) {
  var names = Names(), alone = Map<Text, Text>()
  for item in items {
    alone["{item.address}"] = sent_for("{item.address}", :address, disguise, edit names)
  }

  for zone in samples.Zone.all {
    alone[zone.text] = sent_for(zone.text, :account, disguise, edit names)
  }

  value = listed(items, item => {
    address = if item.is_upper { "{item.address}".upper_ascii() } else { "{item.address}" }
    spelled_in(item.form, address, zone => zone)
  })

  sent = sent_for(value, :address, disguise, edit names)
  expect sent
    == listed(items, item => spelled_in(item.form, alone["{item.address}"], zone => alone[zone]))
  expect disguise.original(sent, names.numbering, names.domains) == value.lower_ascii()
}

// ## Internal domains

// These are few, so that domains nest, and generated hosts often meet again.
table Label | text: Str {
  a         | "a"
  a_upper   | "A"
  b         | "b"
  c         | "c"
}

type Labels = List<Label> where 1 <= it.size <= 3

fn dotted(labels: [Label]) -> Text { labels.map(label => label.text).join(".") }

fn list_domain(domain: Text, edit names: Names) { expect names.list([domain], 0) is none }

test "two hosts' stand-ins end in as many equal labels as they do" (
  disguise: Disguise,
  first: List<Label>,
  second: List<Label>,
  common: Labels,
) {
  var names = Names()
  for domain in ["a", "b", "c"] { list_domain(domain, edit names) }
  (a, b) = (dotted([Label.b] + first + common), dotted(second + [Label.b] + common))
  sent_a = sent_for(a, each(Kind.all), disguise, edit names)
  sent_b = sent_for(b, :text, disguise, edit names)
  expect equal_labels(sent_a, sent_b) == equal_labels(a.lower_ascii(), b.lower_ascii())
}

fn equal_labels(a: Str, b: Str) -> Int {
  a.split('.').list().common_suffix(b.split('.').list()).size
}

// A user may look like a host.
data Value { user: Labels?, host: Labels, has_port: Bool }

fn Value.spelled(self) -> Text {
  user: Text = if @user is some(labels) { "{dotted(labels)}@" } else { "" }
  user + dotted(@host) + if @has_port { ":22" } else { "" }
}

type Place = account | address | path | zone | path_in_text | url
type Happening = listing(Labels) | value(Value, Place)
type Happenings = List<Happening> where it.size <= 12

fn sent_in(place: Place, value: Str, disguise: Disguise, edit names: Names) -> Text {
  (kind, before): (Kind, Str) = match place {
    :account => (:account, "")
    :address => (:address, "")
    :path => (:path, "/")
    :zone => (:address, "::1%")
    :path_in_text => (:text, "/")
    :url => (:text, "://")
  }

  sent = sent_for(before + value, kind, disguise, edit names)
  sent.cut_last(if place is :zone { '%' } else { '/' }).1 else sent
}

test "whenever domains are listed, a value has one stand-in everywhere, and it looks up" (
  disguise: Disguise,
  happenings: Happenings,
) {
  var names = Names(), stand_ins = Map<Text, Text>()
  for happening in happenings {
    match happening {
      :listing(labels) => list_domain(dotted(labels.last_items(2)), edit names)
      :value(value, place) => {
        sent = sent_in(place, value.spelled(), disguise, edit names)
        expect stand_ins.get_or_insert(value.spelled(), sent) == sent
      }
    }

    for original, sent in stand_ins {
      expect sent_in(:path_in_text, original, disguise, edit names) == sent
      found = disguise.original(sent, names.numbering, names.domains) else panic("it isn't found")
      expect found.equals_no_case_ascii(original)

      // Only a host's case is lost, and a user that isn't a host has no dot.
      if original.cut('@') is (user, some(_)) and not user.has('.') {
        expect found.starts_with("{user}@")
      }
    }
  }
}
