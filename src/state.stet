// What the broker saves, and the rules that every change to it has to follow.
import server/saved_state
import server/store

// A record as it was published.
data Published { json: Text }

pub type State {
  // Records are numbered from 1, in the order that they were saved.
  pub readonly next_number: Int = 1,
  backlog: store.Table<Int, Published> = store.Table(),
}

pub State is store.Tables

pub const database = saved_state.Database<State>.new()

pub State is saved_state.Stored {
  fn rules(before: State, after: State, edit tx: saved_state.Tx) {
    tx.guard_rule("a record's number is never used again", after.next_number >= before.next_number)
  }
}

// Returns the record's number.
pub fn State.publish(edit self, json: Str) -> Int {
  number = @next_number
  @backlog.insert(number, Published { json })
  @next_number += 1
  number
}

pub fn State.record_json(self, number: Int) -> Text {
  published = @backlog.get(number) else panic("the backlog has no gaps")
  published.json
}
