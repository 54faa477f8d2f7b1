import ./policies { Action, Kind }
import ./records

// Returns what a policy that does this to the field "x" shows of a record.
fn seen(record: Str, action: Action?, kind: Kind) -> Text {
  config = Config { fields: Map.of_pairs([("x", kind)]), reviewers: Map() }
  var policy = Policy(), names = Names()
  if action is some(chosen) { policy["x"] = chosen }
  names.learn(records.parse(record), config)
  view(records.parse(record), Viewer { policy, disguise: Disguise.random() }, names, config).json()
}

test "a field is sent as it was only if it's kept, and left out only if it's dropped" {
  kind = each(Kind.all)
  record = each(`{"x":"/srv"}`, `{"x":"10.0.0.1"}`, `{"x":[null,"[::1]:22"]}`)
  expect seen(record, :keep, kind) == record
  expect seen(record, each(none, some(Action.drop)), kind) == `{}`

  replaced = seen(record, :replace, kind)
  expect replaced.starts_with(`{"x":`) and replaced != record
}
