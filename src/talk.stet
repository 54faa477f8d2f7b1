// Handles one connection. README.md describes the protocol.
import error
import net
import server/listener
import server/rules
import ./records
import ./state { database }

const max_line_size = 64 << 10

pub const options: listener.Options = listener.Options {
  idle_timeout: 10m,
  request_read_timeout: 30s,
  shutdown_timeout: 4s,
  files_per_connection: 0,
  memory_per_connection: 4 * max_line_size,
}

pub fn handle_connection(edit connection: listener.Connection) {
  loop {
    connection.mark_idle()  // A shutdown doesn't wait for a connection that is between requests.
    line = connection.read_line(max_line_size)

    // The client may be speaking another protocol, so its later lines mustn't run as commands.
    source = line.strip_prefix("PUBLISH ") else return connection.send("ERR unknown\n")
    connection.send("{publish(source)}\n")
  }
}

// Returns the reply, once the record is on disk.
fn publish(source: [u8]) -> Text {
  json = source.utf8() else return "ERR not_json"
  _ = records.parse(json) catch reason { return "ERR {reason.name}" }
  number = database.change(rules.no_caller(), (state, _) => state.publish(json)) catch failure {
    return reply_to_failed_save(failure)
  }

  "OK {number}"
}

fn reply_to_failed_save(failure: error.Error) -> Text {
  Log.line("can't save a record: {failure}")
  if failure.had_no_effect() { "ERR not_saved" } else { "ERR maybe_saved" }
}

// The listener calls this whenever a connection ends, unless handle_connection returned normally.
pub fn send_goodbye(socket: net.Conn, reason: listener.EndReason) {
  match reason {
    :full => _ = Net.write(socket, "ERR busy\n")
    :too_long => _ = Net.write(socket, "ERR too_long\n")
    :draining | :idle | :stopped(_) | :closed | :aborted => {}
  }
}
