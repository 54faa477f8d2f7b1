// A reviewer's side of the protocol. Each connection reads the saved records at its own pace, so a
// slow reviewer holds nobody up.
import tasks
import server/listener
import ./access { Reviewer }
import ./policies { Config }
import ./records
import ./state { database, State }
import ./views { Viewer, view }

const max_line_size = 256

pub fn serve(edit connection: listener.Connection, reviewer: Reviewer, config: Config) {
  policy = config.reviewers.get(reviewer.name) else panic("main checks that each has a policy")
  disguise = database.state().disguise(reviewer.name) else panic("main enrolls each reviewer")
  connection.mark_idle()
  if connection.read_line(max_line_size) != "WATCH" { return connection.send("ERR unknown\n") }

  first = database.state().next_number
  connection.send("OK {first}\n")
  follow(edit connection, Viewer { policy, disguise }, config, first)
}

// Sends the records from `first` on, until the reviewer leaves or sends anything more.
fn follow(edit connection: listener.Connection, viewer: Viewer, config: Config, first: Int) {
  connection.idle_timeout = forever  // A feed may be quiet. TCP keepalive drops a dead reviewer.
  var next = first
  loop {
    batch = next_batch(database.state(), viewer, config, next)
    connection.send(batch.lines)
    next = batch.next
    if not tasks.yield_now() { fail listener.EndReason.aborted }

    news = database.watch(state => state.next_number > next) catch _ {
      fail listener.EndReason.aborted
    }

    connection.mark_idle()
    if connection.read_line_or(max_line_size, news.key, () => news.is_due()) is not none {
      return connection.send("ERR unknown\n")
    }
  }
}

// Some lines of a feed, and the number of the record that comes after them.
data Batch { lines: Text, next: Int }

// A batch ends once it has read this many bytes of records, so that other clients get their turn.
const batch_size = 16 << 10

fn next_batch(state: State, viewer: Viewer, config: Config, first: Int) -> Batch {
  var batch = Batch { lines: "", next: first }, size = 0
  while batch.next < state.next_number and size < batch_size {
    json = state.record_json(batch.next)
    record = records.parse(json) catch _ { panic("it was parsed before it was saved") }
    batch.lines.add("RECORD {batch.next} {view(record, viewer, state.names, config).json()}\n")
    batch.next += 1
    size += json.size
  }

  batch
}
