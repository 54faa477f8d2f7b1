import ./samples { crowd }

test "names with the same hash get different numbers, and keep them" {
  (first, second) = ("user90137", "user118756")
  var numbering = Numbering()
  expect numbering.nth_choice(first, 0) == numbering.nth_choice(second, 0)

  numbering.add(first)
  expect numbering.number(second) is none

  for name in [second, first, second] { numbering.add(name) }
  expect numbering.number(first) == 0xc29dbc05
  expect numbering.number(second) == 0xc29dbc06
  expect numbering.name(0xc29dbc06) == "user118756"
  expect numbering.name(0xc29dbc07) is none
}

test "the store's check refuses a number that's removed or given to another name" {
  var before = Numbering()
  before.add("user90137")

  var grown = copy before, changed = copy before, emptied = copy before
  grown.add("bob")
  changed.entries.put(0xc29dbc05, Entry { name: "bob" })
  emptied.entries.remove(0xc29dbc05)
  expect grown.only_grew_from(before)
  expect not changed.only_grew_from(before)
  expect not emptied.only_grew_from(before)
}

// How many numbers may be looked at to find one name's.
const max_tries = 40

test "names that were chosen for their hashes are quick to find" {
  var numbering = Numbering()
  for name in crowd.words() { numbering.add(name) }
  for name in crowd.words() {
    expect numbering.number(name) is some(number) and numbering.name(number) == name
    expect numbering.choice_for(name).index < max_tries
  }
}

// The outsider runs a broker of its own to see which number the name would get, and takes that
// number in both. One pass over 2^32 names finds one for most numbers, so it may take any.
test "no outsider can make a name slow to find" (name: Text) {
  var ours = Numbering(), theirs = Numbering()
  for i in 0..4 * max_tries {
    theirs.add(name)
    number = theirs.number(name) else panic("it was just added")
    rival = Entry { name: "rival {i} of {name}" }
    theirs.entries.put(number, rival)
    ours.entries.put(number, rival)
  }

  ours.add(name)
  expect ours.number(name) is not none and ours.choice_for(name).index < max_tries
}

// If this changes, the stand-ins of crowded names change with it.
test "a crowded name's number is the same in every release" {
  (rivals, expected) = each((31, 0xc29dbc05 + 31), (32, 0x41c99df9))
  var numbering = Numbering { key: [1; 16] }
  for i in 0..rivals {
    numbering.entries.put(u32(0xc29dbc05 + i), Entry { name: "rival {i}" })
  }

  numbering.add("user90137")
  expect numbering.number("user90137") == u32(expected)
}

test "the store's check refuses a key that's changed or removed" {
  var before = Numbering()
  for name in crowd.words() { before.add(name) }

  var after = copy before
  expect after.only_grew_from(before)
  after.key = each(none, some([1; 16]))
  expect not after.only_grew_from(before)
}
