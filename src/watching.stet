// A reviewer's side of the protocol. Each connection reads the backlog at its own pace, so a slow
// reviewer holds nobody up.
import tasks
import server/listener
import server/rules
import ./access { Reviewer }
import ./batches { next_batch }
import ./policies { Config }
import ./state { database }
import ./views { Viewer }

const max_line_size = 256

pub fn serve(edit connection: listener.Connection, reviewer: Reviewer, config: Config) {
  policy = config.reviewers.get(reviewer.name) else panic("main checks that each has a policy")
  enrollment = database.state().enrollment(reviewer.name) else panic("main enrolls each reviewer")

  connection.mark_idle()
  line = connection.read_line(max_line_size).utf8_lossy()
  start = requested_start(
    line,
    enrollment.first_record,
    database.state().backlog.next,
  ) catch refusal {
    return connection.send("ERR {refusal.name}\n")
  }

  connection.send("OK {start}\n")
  follow(edit connection, Viewer { policy, disguise: enrollment.disguise }, config, start)
}

type Refusal = unknown | future

// A reviewer never gets a record from before it was enrolled, whatever it asks for.
fn requested_start(line: Str, first_allowed: Int, next: Int) -> Int fails Refusal {
  claim if succeeds and first_allowed <= next { first_allowed <= result <= next }

  match line.words().list() {
    ["WATCH"] => next
    ["WATCH", digits] => {
      start = digits.parse_digits(10) else fail Refusal.unknown
      if start > next { fail Refusal.future }
      max(start, first_allowed)
    }
    else => fail Refusal.unknown
  }
}

// Sends the records from `start` on, until the reviewer leaves or sends anything more.
fn follow(edit connection: listener.Connection, viewer: Viewer, config: Config, start: Int) {
  connection.idle_timeout = forever  // A feed may be quiet. TCP keepalive drops a dead reviewer.
  var next = start, is_held_up = false
  loop {
    if is_held_up and not save_numbers(next, config) { return connection.send("ERR try_later\n") }

    // A batch is made from what's on disk and sent with no wait between, so that its stand-ins
    // outlast a crash and it shows no name that has become known.
    batch = next_batch(database.state(), viewer, config, next)
    connection.send(batch.text())
    next = batch.next
    is_held_up = batch.is_held_up
    if not tasks.yield_now() { fail listener.EndReason.aborted }

    news = database.watch(state => state.backlog.next > next) catch _ {
      fail listener.EndReason.aborted
    }

    connection.mark_idle()
    if connection.read_line_or(max_line_size, news.key, () => news.is_due()) is not none {
      return connection.send("ERR unknown\n")
    }
  }
}

// What a text has to hide depends on the names that are known when it's sent. So a record can need
// a number that publishing didn't give, as for "ALICE" if "alice" became known later.
fn save_numbers(start: Int, config: Config) -> Bool {
  database.change(rules.no_caller(), (state, _) => state.make_ready(start, config)) catch failure {
    Log.line("can't save the names that a feed needs: {failure}")
    return false
  }

  true
}
