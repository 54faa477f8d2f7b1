// A publisher's side of the protocol. A record is confirmed only once it's on disk.
import error
import server/listener
import server/rules
import ./access { Publisher }
import ./policies { Config }
import ./records
import ./state { database }

pub const max_line_size = 64 << 10

pub fn serve(edit connection: listener.Connection, _publisher: Publisher, config: Config) {
  loop {
    connection.mark_idle()  // A shutdown doesn't wait for a connection that is between requests.
    line = connection.read_line(max_line_size)
    source = line.strip_prefix("PUBLISH ") else return connection.send("ERR unknown\n")
    connection.send("{publish(source, config)}\n")
  }
}

fn publish(source: [u8], config: Config) -> Text {
  json = source.utf8() else return "ERR not_json"
  record = records.parse(json) catch reason { return "ERR {reason.name}" }
  number = database.change(
    rules.no_caller(),
    (state, _) => state.publish(record, config),
  ) catch failure {
    return reply_to_failed_save(failure)
  }

  "OK {number}"
}

fn reply_to_failed_save(failure: error.Error) -> Text {
  Log.line("can't save a record: {failure}")
  if failure.had_no_effect() { "ERR not_saved" } else { "ERR maybe_saved" }
}
