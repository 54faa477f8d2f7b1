// The team's side of the protocol.
import json
import server/listener
import ./access { TeamMember }
import ./publishing
import ./state { database }

// A path whose parts are all "::" has a stand-in over 13 times its size.
const max_line_size = 16 * publishing.max_line_size

pub fn serve(edit connection: listener.Connection, member: TeamMember) {
  loop {
    connection.mark_idle()
    line = connection.read_line(max_line_size).utf8_lossy()
    (reviewer, stand_in) = parse(line) else return connection.send("ERR unknown\n")
    connection.send("{look_up(member, reviewer, stand_in)}\n")
  }
}

// The stand-in is the rest of the line, since a list of addresses may have spaces.
fn parse(line: Str) -> (Str, Str)? {
  ["LOOKUP", reviewer, _, ..] = line.words().list() else return none
  (reviewer, line.trim().trim_prefix("LOOKUP").trim().trim_prefix(reviewer).trim())
}

fn look_up(member: TeamMember, reviewer: Str, stand_in: Str) -> Text {
  state = database.state()
  disguise = state.enrollment(reviewer)?.disguise else return "ERR no_reviewer"
  original = disguise.original(stand_in, state.names.numbering, state.names.domains)
    else return "ERR not_found"
  Log.line("{member.name} looked up {stand_in.first_bytes(200)} for {reviewer}")
  "OK {json.quote(original)}"
}
