import ./policies { Action, Kind }
import ./records

fn config_for(fields: [(Text, Kind)]) -> Config {
  policy: Map<Text, Action> = Map.of_pairs([("note", Action.replace)])
  Config { fields: Map.of_pairs(fields), reviewers: Map.of_pairs([("acme", policy)]) }
}

fn acme_batch(state: State, config: Config, start: Int) -> Batch {
  enrollment = state.enrollment("acme") else panic("it's enrolled")
  viewer = Viewer { policy: config.reviewers["acme"], disguise: enrollment.disguise }
  next_batch(state, viewer, config, start)
}

test "one save frees a record that's held up, even if it learns a name from a later record" {
  config = config_for([("note", :text), ("user", :account)])
  var state = State()
  state.apply_config(config)
  for record in [`{}`, `{"note":"Alice met Bob"}`, `{"user":"alice"}`, `{"owner":"bob"}`] {
    _ = state.publish(records.parse(record), config)
  }

  held_up = acme_batch(state, config, 1)
  expect held_up.text() == "RECORD 1 \{}\n" and held_up.is_held_up and held_up.next == 2

  wider = config_for([("note", :text), ("user", :account), ("owner", :account)])
  state.make_ready(2, wider)
  freed = acme_batch(state, wider, 2)
  expect not freed.is_held_up and freed.next == 5
  expect not freed.text().contains("Alice") and not freed.text().contains("Bob")
}
