import ./records { Field }

// Sizes are whole hundreds of bytes, so that the records often fit exactly.
type Hundreds = Int where 0 <= it <= 9
type Sizes = List<Hundreds> where it.size <= 12

// With its overhead, this takes 200 bytes and the padding.
fn record_of(number: Int, padding: Int) -> Record {
  Record { fields: [Field { name: "a", value: :one(:text(number.zero_pad(92 + padding))) }] }
}

test "the backlog has as many of the latest records as fit, and always the last" (
  paddings: Sizes,
  room: Hundreds,
) {
  var backlog = Backlog()
  for i, padding in paddings {
    expect backlog.push(record_of(i, 100 * padding), 200 * room) == i + 1

    for earlier in 0..=i {
      is_kept = earlier == i or paddings[earlier..=i].sum(each => each + 2) <= 2 * room
      expected = if is_kept { some(record_of(earlier, 100 * paddings[earlier])) } else { none }
      expect backlog.record(earlier + 1) == expected
      expect (backlog.first <= earlier + 1) == is_kept
    }
  }
}

data Push { padding: Hundreds, room: u8 }

test "however the size changes, a record pushes out no more than it needs room for" (
  pushes: List<Push>,
) {
  var backlog = Backlog()
  for i in 0..20 { _ = backlog.push(record_of(i, 0), 1 << 20) }
  for i, Push { padding, room } in pushes {
    first = backlog.first
    _ = backlog.push(record_of(i, 100 * padding), 100 * Int(room))

    // Each record that leaves frees at least 200 bytes.
    expect backlog.first - first <= (padding + 2).ceil_div(2)
  }
}

test "shrinking in steps leaves what a backlog of that size would have had all along" (
  paddings: Sizes,
  later_paddings: Sizes,
  room: Hundreds,
  step: Hundreds,
) {
  var lowered = Backlog(), steady = Backlog()
  for i, padding in paddings + later_paddings {
    record = record_of(i, 100 * padding)
    _ = steady.push(record, 200 * room)
    _ = lowered.push(record, if i < paddings.size { 1 << 20 } else { 200 * room })
    if i >= paddings.size { lowered.shrink(200 * room, 100 * step) }
  }

  while lowered.is_over(200 * room) { lowered.shrink(200 * room, 100 * step + 1) }
  expect (lowered.first, lowered.next, lowered.size) == (steady.first, steady.next, steady.size)
}
