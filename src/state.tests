// These tests break the rules in `State.rules` on purpose, which the commands never do.

import ./policies
import ./records

fn is_allowed(make_edit: fn(edit State)) -> Bool {
  var before = State {}
  before.enroll("acme")
  _ = before.publish(records.parse(`{"user":"alice"}`), sample_config())

  var after = copy before, tx = saved_state.fake_tx("", Moment.epoch())
  make_edit(edit after)
  saved_state.run_rules(before, after, edit tx)
  tx.broken_rule is none
}

fn sample_config() -> Config {
  Config { fields: Map.of_pairs([("user", policies.Kind.account)]), reviewers: Map() }
}

test "a reviewer's keys can't be changed" {
  expect is_allowed(state => state.enroll(each("acme", "birch")))
  expect not is_allowed(state => { state.reviewers.remove("acme") })

  rekeyed = Enrollment { disguise: Disguise.random(), first_record: 1 }
  expect not is_allowed(state => state.reviewers.put("acme", rekeyed))
}

test "names can't be forgotten" {
  expect not is_allowed(state => { state.names = Names() })
}

test "relearning passes over the records that have left the backlog" {
  var state = State {}
  config = Config { ..sample_config(), backlog_bytes: 0 }
  for _ in 0..3 { _ = state.publish(records.parse(`{"user":"alice"}`), config) }
  expect state.backlog.first == 3
  expect state.relearn(1, config) == 4
}

test "record numbers can't go back" {
  expect not is_allowed(state => { state.backlog = Backlog() })
}
