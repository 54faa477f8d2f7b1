// A publisher's side of the protocol. A record is confirmed only once it's on disk.
import error
import json
import server/listener
import server/rules
import ./access { Publisher }
import ./policies { Config }
import ./records { BadRecord, Record }
import ./state { database }

pub const max_line_size = 64 << 10

const command: Str = "PUBLISH "

// Records that have arrived together are saved together, since each save waits for the disk.
const max_batch_records = 500
const max_batch_size = 64 << 10

type Request = publish(Record) | bad(BadRecord)

pub fn serve(edit connection: listener.Connection, _publisher: Publisher, config: Config) {
  loop {
    connection.mark_idle()  // A shutdown doesn't wait for a connection that is between requests.
    requests = read_batch(edit connection) else return connection.send("ERR unknown\n")
    connection.send(publish(requests, config))
  }
}

// Returns none if the first line isn't a command.
fn read_batch(edit connection: listener.Connection) -> List<Request>? {
  var requests = List<Request>(), size = 0
  loop {
    line = connection.read_line(max_line_size)
    requests.push(parse(try line.strip_prefix(command)))
    size += line.size
    if requests.size == max_batch_records
        or not starts_with_request(connection.buffered(), max_batch_size - size) {
      return requests
    }
  }
}

// If this is true, the next read can't wait or fail, and so lose the requests that came before it.
fn starts_with_request(input: [u8], max_size: Int) -> Bool {
  input.starts_with(command)
    and input.find('\n') is some(size)
    and size <= min(max_size, max_line_size)
}

fn parse(source: [u8]) -> Request {
  text = source.utf8() else return :bad(:not_json)

  // Every half of a surrogate pair would be read as U+FFFD, so different names would become one.
  if json.has_lone_surrogate(text) { return :bad(:not_json) }
  :publish(records.parse(text) catch reason { return :bad(reason) })
}

// Returns a line for each request.
fn publish(requests: [Request], config: Config) -> Text {
  database.change(rules.no_caller(), (state, _) => {
    spec before = state
    replies(requests, record => {
      invariant state.only_published_since(before)

      "OK {state.publish(record, config)}"
    })
  }) catch failure {
    reply = reply_to_failed_save(failure)
    replies(requests, _ => reply)
  }
}

fn replies(requests: [Request], reply_to: fn(Record) -> Text) -> Text {
  var lines = ""
  for request in requests {
    match request {
      :publish(record) => lines.add("{reply_to(record)}\n")
      :bad(reason) => lines.add("ERR {reason.name}\n")
    }
  }

  lines
}

fn reply_to_failed_save(failure: error.Error) -> Text {
  Log.line("can't save records: {failure}")
  if failure.had_no_effect() { "ERR not_saved" } else { "ERR maybe_saved" }
}
