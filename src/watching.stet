// A reviewer's side of the protocol. Each connection reads the backlog at its own pace, so a slow
// reviewer holds nobody up.
import tasks
import server/listener
import server/rules
import server/saved_state
import ./access { Reviewer }
import ./batches { next_batch }
import ./policies { Config }
import ./state { State, database }
import ./views { Viewer }

const max_line_size = 256

pub fn serve(edit connection: listener.Connection, reviewer: Reviewer, config: Config) {
  // A feed is made with its own reviewer's policy and keys.
  claim before next_batch(_, viewer, used, _) {
    identical(used, config)
      and config.reviewers.get(reviewer.name) is some(own)
      and identical(viewer.policy, own)
      and any saved_state.Database<State>.state(_) returned saved {
        saved.enrollment(reviewer.name) is some(own_enrollment)
          and viewer.disguise == own_enrollment.disguise
      }
  }

  // There's one feed. It starts where the reviewer was told, and not before its enrollment.
  claim before follow(_, _, _, from) {
    not follow called
      and last listener.Connection.send(_, bytes) returned _
      and bytes == "OK {from}\n"
      and requested_start returned from
  }

  claim before requested_start(_, first_allowed, _) {
    any saved_state.Database<State>.state(_) returned saved {
      saved.enrollment(reviewer.name) is some(own) and first_allowed == own.first_record
    }
  }

  // It has no way to send that the claims on `send` would miss.
  claim never uses network.io except [
    listener.Connection.send,
    listener.Connection.read_line,
    listener.Connection.read_line_or,
  ]

  policy = config.reviewers.get(reviewer.name) else panic("main checks that each has a policy")
  enrollment = database.state().enrollment(reviewer.name) else panic("main enrolls each reviewer")

  connection.mark_idle()
  line = connection.read_line(max_line_size).utf8_lossy()
  start = requested_start(
    line,
    enrollment.first_record,
    database.state().backlog.next,
  ) catch refusal {
    return connection.send("ERR {refusal.name}\n")
  }

  connection.send("OK {start}\n")
  follow(edit connection, Viewer { policy, disguise: enrollment.disguise }, config, start)
}

type Refusal = unknown | future

// A reviewer never gets a record from before it was enrolled, whatever it asks for.
fn requested_start(line: Str, first_allowed: Int, next: Int) -> Int fails Refusal {
  claim if succeeds and first_allowed <= next { first_allowed <= result <= next }

  match line.words().list() {
    ["WATCH"] => next
    ["WATCH", digits] => {
      start = digits.parse_digits(10) else fail Refusal.unknown
      if start > next { fail Refusal.future }
      max(start, first_allowed)
    }
    else => fail Refusal.unknown
  }
}

// Sends the records from `start` on, until the reviewer leaves or sends anything more.
fn follow(edit connection: listener.Connection, viewer: Viewer, config: Config, start: Int) {
  // Each batch starts where the last one stopped, and only once that one has been sent.
  claim before next_batch(_, _, _, from) {
    if next_batch called {
      last next_batch returned batch
        and from == batch.next
        and last listener.Connection.send(_, bytes) returned _
        and batch.is_spelled_by(bytes)
    } else {
      from == start
    }
  }

  // Nothing is sent but each batch, once, and the reason that the feed ends.
  claim before listener.Connection.send(_, bytes) {
    bytes == "ERR try_later\n"
      or bytes == "ERR unknown\n"
      or (last next_batch returned batch
        and batch.is_spelled_by(bytes)
        and listener.Connection.send.calls.size == next_batch.calls.size - 1)
  }

  // A batch is made from the latest state on disk, so the stand-ins in it have been saved.
  claim before next_batch(state, _, _, _) {
    last saved_state.Database<State>.state returned saved and identical(saved.value, state)
  }

  // A record that held the feed up is made ready before it's tried again.
  claim before next_batch(_, _, _, from) {
    if last next_batch returned batch and batch.is_held_up {
      last save_numbers(number, _) returned true and number == from
    }
  }

  connection.idle_timeout = forever  // A feed may be quiet. TCP keepalive drops a dead reviewer.
  var next = start, is_held_up = false
  loop {
    invariant if last next_batch returned batch {
      is_held_up == batch.is_held_up and next == batch.next
    }

    if is_held_up and not save_numbers(next, config) { return connection.send("ERR try_later\n") }

    // A batch is made from what's on disk and sent with no wait between, so that its stand-ins
    // outlast a crash and it shows no name that has become known.
    batch = next_batch(database.state(), viewer, config, next)
    connection.send(batch.text())
    next = batch.next
    is_held_up = batch.is_held_up

    // With `yield_now`, a publisher would wait for every replay to have had several turns.
    if tasks.sleep(0s) is not :woke { fail listener.EndReason.aborted }

    news = database.watch(state => state.backlog.next > next) catch _ {
      fail listener.EndReason.aborted
    }

    connection.mark_idle()
    if connection.read_line_or(max_line_size, news.key, () => news.is_due()) is not none {
      return connection.send("ERR unknown\n")
    }
  }
}

// What a text has to hide depends on the names that are known when it's sent. So a record can need
// a number that publishing didn't give, as for "ALICE" if "alice" became known later.
fn save_numbers(start: Int, config: Config) -> Bool {
  claim if result {
    saved_state.Database.change returned _
      and any State.make_ready(_, number, used) returned _ {
        number == start and identical(used, config)
      }
  }

  database.change(rules.no_caller(), (state, _) => state.make_ready(start, config)) catch failure {
    Log.line("can't save the names that a feed needs: {failure}")
    return false
  }

  true
}
