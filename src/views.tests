import addr { Addr }
import ./policies { Action, Kind }
import ./records
import ./samples { Form, spelled_in }

// Returns what a policy that does this to the field "x" shows of a record.
fn seen(record: Str, action: Action?, kind: Kind) -> Text {
  config = Config { fields: Map.of_pairs([("x", kind)]), reviewers: Map() }
  var policy = Policy(), names = Names()
  if action is some(chosen) { policy["x"] = chosen }
  names.learn(records.parse(record), config)
  view(records.parse(record), Viewer { policy, disguise: Disguise.random() }, names, config).json()
}

test "a field is sent as it was only if it's kept, and left out only if it's dropped" {
  kind = each(Kind.all)
  record = each(`{"x":"/srv"}`, `{"x":"10.0.0.1"}`, `{"x":[null,"[::1]:22"]}`)
  expect seen(record, :keep, kind) == record
  expect seen(record, each(none, some(Action.drop)), kind) == `{}`

  replaced = seen(record, :replace, kind)
  expect replaced.starts_with(`{"x":`) and replaced != record
}

// ## Addresses with something attached

// Learns a value, and returns what a reviewer gets for it.
fn sent_for(value: Str, kind: Kind, disguise: Disguise, edit names: Names) -> Text {
  config = Config { fields: Map.of_pairs([("x", kind)]), reviewers: Map() }
  field = Field { name: "x", value: :one(:text(value)) }
  names.learn(Record { fields: [field] }, config)
  replaced(field, disguise, names, config).value.texts()[0]
}

data Item { address: Addr, form: Form, is_upper: Bool, spaces_before: u8, spaces_after: u8 }
type Items = List<Item> where 1 <= it.size <= 5

fn listed(items: [Item], write: fn(Item) -> Text) -> Text {
  items
    .map(
      item => " ".repeat(item.spaces_before % 3) + write(item) + " ".repeat(item.spaces_after % 3)
    )
    .join(",")
    .trim()
}

test "in any form and in any list, an address is sent as it is alone, and the team finds the whole" (
  disguise: Disguise,
  items: Items,
) {
  var names = Names(), alone = Map<Text, Text>()
  for item in items {
    alone["{item.address}"] = sent_for("{item.address}", :address, disguise, edit names)
  }

  for zone in samples.Zone.all {
    alone[zone.text] = sent_for(zone.text, :account, disguise, edit names)
  }

  value = listed(items, item => {
    address = if item.is_upper { "{item.address}".upper_ascii() } else { "{item.address}" }
    spelled_in(item.form, address, zone => zone)
  })

  sent = sent_for(value, :address, disguise, edit names)
  expect sent
    == listed(items, item => spelled_in(item.form, alone["{item.address}"], zone => alone[zone]))
  expect disguise.original(sent, names.numbering) == value.lower_ascii()
}
