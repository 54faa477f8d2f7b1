// The latest records, as they were published. They're numbered from 1, and the backlog has all of
// those from `first` up to `next`.
import server/store
import ./records { Record }

data Published { json: Text }

pub type Backlog {
  pub readonly first: Int = 1,
  pub readonly next: Int = 1,
  size: Int = 0,
  rows: store.Table<Int, Published> = store.Table(),
}

pub Backlog is store.Tables

pub fn Backlog.new() -> Backlog { Backlog {} }

// Returns the record's number. Older records are dropped until the rest fit in `max_size`.
pub fn Backlog.push(edit self, record: Record, max_size: Size) -> Int {
  number = @next
  published = Published { json: record.json() }
  @size += published.size()
  @rows.insert(number, published)
  @next += 1

  while @size > max_size and @first < number {
    @size -= @row(@first).size()
    @rows.remove(@first)
    @first += 1
  }

  number
}

// Calls `visit` on the records from `start` on, until it has read about `max_size` bytes. Returns
// the number of the record that comes after them.
pub fn Backlog.read_from<E>(
  self,
  start: Int,
  max_size: Size,
  visit: fn(Int, Record) fails E,
) -> Int {
  require @first <= start

  var number = start, size = 0
  while number < @next and size < max_size {
    published = @row(number)
    visit(number, records.parse(published.json) catch _ { panic("it was written as a record") })
    number += 1
    size += published.size()
  }

  number
}

fn Backlog.row(self, number: Int) -> Published {
  @rows.get(number) else panic("the backlog has no gaps")
}

const row_overhead = 100

fn Published.size(self) -> Int { @json.size + row_overhead }
