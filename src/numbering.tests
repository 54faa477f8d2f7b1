test "names with the same hash get different numbers, and keep them" {
  (first, second) = ("user90137", "user118756")
  expect nth_choice(first, 0) == nth_choice(second, 0)

  var numbering = Numbering()
  numbering.add(first)
  expect numbering.number(second) is none

  for name in [second, first, second] { numbering.add(name) }
  expect numbering.number(first) == 0xc29dbc05
  expect numbering.number(second) == 0xc29dbc06
  expect numbering.name(0xc29dbc06) == "user118756"
  expect numbering.name(0xc29dbc07) is none
}

test "the store's check refuses a number that's removed or given to another name" {
  var before = Numbering()
  before.add("user90137")

  var grown = copy before, changed = copy before, emptied = copy before
  grown.add("bob")
  changed.entries.put(0xc29dbc05, Entry { name: "bob" })
  emptied.entries.remove(0xc29dbc05)
  expect grown.only_grew_from(before)
  expect not changed.only_grew_from(before)
  expect not emptied.only_grew_from(before)
}

// The hashes of these are all under 22. Half a minute's search found 40,000 that are as crowded.
const crowd = """
  agdgfhpdj abbgnicga bhmklcike amfihilng beoildlig badgckmom aknfgamcj bnmckagaj bjamaneld
  bhhinmalk albpaccni boheofjhg bklajncha aihfhocpj aopemmgfa ahahajhnb aefodkkga banmeaafp
  ahnnknifi afkbpmimp bikjdpbnf bgidejnkc ajbfimhkj abpcblghe bblibojkh abmbfcjjg bpiifnldi
  bmcpmcohb bhdbhfohj aokfnjdba aiacecadh bjobpilba bbnolkbkp bappjbgic amhkjpoac akaahlfpf
  ajkbgjaem agolgncpa amfhbajin bbpfhpfbi acaeoojnb amebapjlf ahafbfbdd apebncpel aobkjimog
  bampfmlja apegkcfpe anelkbimi
  """

// How many numbers may be looked at to find one name's.
const max_tries = 40

test "names that were chosen for their hashes are quick to find" {
  var numbering = Numbering()
  for name in crowd.words() { numbering.add(name) }
  for name in crowd.words() {
    expect numbering.number(name) is some(number) and numbering.name(number) == name
    expect numbering.choice_for(name) < max_tries
  }
}

// The outsider runs a broker of its own to see which number the name would get, and takes that
// number in both. One pass over 2^32 names finds one for most numbers, so it may take any.
test "no outsider can make a name slow to find" (name: Text) {
  var ours = Numbering(), theirs = Numbering()
  for i in 0..4 * max_tries {
    theirs.add(name)
    number = theirs.number(name) else panic("it was just added")
    rival = Entry { name: "rival {i} of {name}" }
    theirs.entries.put(number, rival)
    ours.entries.put(number, rival)
  }

  ours.add(name)
  expect ours.number(name) is not none and ours.choice_for(name) < max_tries
}
