// Makes the next few lines of a feed.
import ./disguises { Unnumbered }
import ./policies { Config }
import ./state { State }
import ./views { Viewer, view }

// Some lines of a feed, and the number of the record that comes after them. The feed is held up if
// that record has a name with no number.
pub data Batch { lost_line: Text, record_lines: List<Text>, next: Int, is_held_up: Bool }

pub fn Batch.text(self) -> Text { @lost_line + @record_lines.join("") }

// A batch ends once it has read this many bytes of records, so that other clients get their turn.
const batch_size = 16 << 10

pub fn next_batch(state: State, viewer: Viewer, config: Config, start: Int) -> Batch {
  spec kept_from = max(start, state.backlog.first)

  // The reviewer is told of just the records that have left the backlog.
  claim if start < kept_from {
    result.lost_line == "LOST {start} {kept_from - 1}\n"
  } else {
    result.lost_line == ""
  }

  // It gets each of the others up to `next`, once and in order, even if the batch is held up.
  claim result.next == kept_from + result.record_lines.size
  claim every i, line in result.record_lines {
    is_line_for(line, kept_from + i, state, viewer, config)
  }

  // If a record is waiting, it's sent, unless it has a name that hasn't been learned.
  claim if kept_from < state.backlog.next { result.next > kept_from or result.is_held_up }
  claim if result.is_held_up { not state.is_ready(result.next, config) }

  first = max(start, state.backlog.first)
  lost_line: Text = if start < first { "LOST {start} {first - 1}\n" } else { "" }
  var record_lines = List<Text>()
  end = state.backlog.end_of_batch(first, batch_size)
  for number in first..end {
    line = record_line(state, viewer, config, number) catch Unnumbered(_) {
      return Batch { lost_line, record_lines, next: number, is_held_up: true }
    }

    record_lines.push(line)
  }

  Batch { lost_line, record_lines, next: end, is_held_up: false }
}

fn record_line(state: State, viewer: Viewer, config: Config, number: Int) -> Text {
  claim if succeeds { is_line_for(result, number, state, viewer, config) }
  claim if fails { not state.is_ready(number, config) }

  record = state.backlog.record(number) else panic("the backlog has no gaps")
  "RECORD {number} {view(record, viewer, state.names, config).json()}\n"
}

// ## The rules

pub spec fn Batch.is_spelled_by(self, bytes: [u8]) -> Bool {
  bytes == @lost_line + @record_lines.join("")
}

spec fn is_line_for(line: [u8], number: Int, state: State, viewer: Viewer, config: Config) -> Bool {
  opaque

  state.backlog.record(number) is some(record)
    and view(record, viewer, state.names, config) returns seen
    and line == "RECORD {number} {seen.json()}\n"
}
