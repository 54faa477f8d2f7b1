// The latest records, as they were published. They're numbered from 1, and the backlog has all of
// those from `first` up to `next`.
import server/store
import ./records { Record }

data Published { json: Text }

pub type Backlog {
  pub readonly first: Int = 1,
  pub readonly next: Int = 1,
  size: Int = 0,
  rows: store.Table<Int, Published> = store.Table(),
}

pub Backlog is store.Tables

pub fn Backlog.new() -> Backlog { Backlog {} }

// Returns the record's number. Older records are dropped until the rest fit in `max_size`. A
// backlog that's larger already is only kept from growing, and `shrink` does the rest.
pub fn Backlog.push(edit self, record: Record, max_size: Size) -> Int {
  claim result == old @next and @next == result + 1
  claim @continues(old self)
  claim if (old self).has_no_gaps() {
    @has_no_gaps() and @json(result) is some(json) and json == record.json()
  }

  // Whatever `max_size` is, and was before, the work is in proportion to the record's size.
  claim @first - old @first <= record.json().size / row_overhead + 2

  number = @next
  room = max(max_size, @size)
  published = Published { json: record.json() }
  @size += published.size()
  @rows.insert(number, published)
  @next += 1
  @drop_down_to(room)
  number
}

// The latest record is kept even if it doesn't fit.
pub fn Backlog.is_over(self, max_size: Int) -> Bool { @size > max_size and @first + 1 < @next }

// Drops up to about `step` bytes of the oldest records, of those that don't fit in `max_size`.
pub fn Backlog.shrink(edit self, max_size: Size, step: Size) {
  claim @next == old @next and @continues(old self)
  claim if (old self).has_no_gaps() { @has_no_gaps() }

  // Each call gets somewhere, and none has much to do.
  claim (@first > old @first) == (step > 0 and (old self).is_over(max_size))
  claim @first - old @first <= step / row_overhead + 1

  @drop_down_to(max(max_size, @size - step))
}

fn Backlog.drop_down_to(edit self, max_size: Int) {
  claim @next == old @next and @continues(old self)
  claim if (old self).has_no_gaps() { @has_no_gaps() }
  claim (@first > old @first) == (old self).is_over(max_size)
  claim if @first > old @first {
    @first < @next and (@first - old @first - 1) * row_overhead < old @size - max_size
  }

  while @is_over(max_size) {
    @size -= @size_of(@first)
    @rows.remove(@first)
    @first += 1
  }
}

// Returns none if the record has left the backlog, or hasn't been published yet.
pub fn Backlog.record(self, number: Int) -> Record? {
  claim if result is some(record) {
    @json(number) is some(json) and records.parse(json) == record
  }

  claim (result is none) == (@json(number) is none)

  published = try @rows.get(number)
  records.parse(published.json) catch _ { panic("it was written as a record") }
}

// Returns the number of the record that comes about `max_size` bytes after `start`, or else `next`.
pub fn Backlog.end_of_batch(self, start: Int, max_size: Size) -> Int {
  require @first <= start
  claim if start < @next and max_size > 0 { start < result <= @next } else { result == start }

  var number = start, size = 0
  while number < @next and size < max_size {
    size += @size_of(number)
    number += 1
  }

  number
}

fn Backlog.size_of(self, number: Int) -> Int {
  claim result >= row_overhead

  @rows.read(number, published => published.size()) else panic("the backlog has no gaps")
}

const row_overhead = 100

fn Published.size(self) -> Int { @json.size + row_overhead }

// ## The rules

pub spec fn Backlog.json(self, number: Int) -> Text? { @rows.row(number)?.json }

pub spec fn Backlog.has_no_gaps(self) -> Bool {
  @first <= @next
    and every number: Int { (@json(number) is not none) == (@first <= number < @next) }
}

// A record leaves only when all those before it have, and until then it's never changed.
pub spec fn Backlog.continues(self, before: Backlog) -> Bool {
  @first >= before.first
    and @next >= before.next
    and every number in @first..before.next { @json(number) == before.json(number) }
}
