test "names with the same hash get different numbers, and keep them" {
  (first, second) = ("user90137", "user118756")
  expect nth_choice(first, 0) == nth_choice(second, 0)

  var numbering = Numbering()
  numbering.add(first)
  expect numbering.number(second) is none

  for name in [second, first, second] { numbering.add(name) }
  expect numbering.number(first) == 0xc29dbc05
  expect numbering.number(second) == 0xc29dbc06
  expect numbering.name(0xc29dbc06) == "user118756"
  expect numbering.name(0xc29dbc07) is none
}

test "the store's check refuses a number that's removed or given to another name" {
  var before = Numbering()
  before.add("user90137")

  var grown = copy before, changed = copy before, emptied = copy before
  grown.add("bob")
  changed.entries.put(0xc29dbc05, Entry { name: "bob" })
  emptied.entries.remove(0xc29dbc05)
  expect grown.only_grew_from(before)
  expect not changed.only_grew_from(before)
  expect not emptied.only_grew_from(before)
}
