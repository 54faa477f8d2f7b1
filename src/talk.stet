// Signs a client in, and hands its connection to the module for its role.
import net
import server/listener
import server/slots
import ./access
import ./lookups
import ./policies { Config }
import ./publishing
import ./watching

const max_sign_in_size = 1 << 10

// Reviewers are outsiders, so none may take all of the connections or the processor.
const reviewer_connections = slots.Limit { name: "reviewer", max_per_key: 8 }

pub const options: listener.Options = listener.Options {
  idle_timeout: 10m,
  request_read_timeout: 30s,
  shutdown_timeout: 4s,
  files_per_connection: 0,
  memory_per_connection: 4 * publishing.max_line_size,
}

pub fn handle_connection(
  edit connection: listener.Connection,
  tokens: access.Tokens,
  config: Config,
) {
  connection.mark_idle()
  line = connection.read_line(max_sign_in_size)
  client = access.sign_in(connection.socket, line, tokens) catch refusal {
    return connection.send("ERR {refusal.name}\n")
  }

  match client {
    :publisher(publisher) => {
      connection.send("OK\n")
      publishing.serve(edit connection, publisher, config)
    }
    :reviewer(reviewer) => {
      served = slots.try_run(reviewer_connections, reviewer.name, () => {
        connection.send("OK\n")
        watching.serve(edit connection, reviewer, config)
      })

      if served is none { connection.send("ERR busy\n") }
    }
    :team(member) => {
      connection.send("OK\n")
      lookups.serve(edit connection, member)
    }
  }
}

// The listener calls this whenever a connection ends, unless handle_connection returned normally.
pub fn send_goodbye(socket: net.Conn, reason: listener.EndReason) {
  match reason {
    :full => _ = Net.write(socket, "ERR busy\n")
    :too_long => _ = Net.write(socket, "ERR too_long\n")
    :draining | :idle | :stopped(_) | :closed | :aborted => {}
  }
}
