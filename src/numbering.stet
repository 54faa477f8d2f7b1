// Gives each name a number of its own, for good. All reviewers share it, and none sees it.
//
// A name takes the first free number from its hash on. Unlike a counter, that gives nearly every
// name the same number again after a restore from an old backup. But outsiders can choose names
// whose hashes crowd together, so only a name's first few choices are ones that they can work out.
import sha256
import siphash
import server/store
import ./keys { Key, random_key }

// By chance alone, even 400 million names would never need more.
const public_choices = 32

data Entry { name: Text }

pub type Numbering {
  entries: store.Table<u32, Entry> = store.Table(),
  key: Key? = none,  // for the later choices. It's made when a name first needs one.
}

pub Numbering is store.Tables

pub fn Numbering.new() -> Numbering { Numbering {} }

pub fn Numbering.size(self) -> Size { @entries.size() }

pub fn Numbering.name(self, number: u32) -> Text? { @entries.get(number)?.name }

pub fn Numbering.names_longer_than(self, size: Size) -> List<Text> {
  var names = List<Text>()
  @entries.scan_from(0, (_, entry) => {
    if entry.name.size > size { names.push(entry.name) }
    true
  })

  names
}

// Returns about `max_size` bytes of names, from the number `start` on, and the next number in use.
pub fn Numbering.names_from(self, start: u32, max_size: Size) -> (List<Text>, u32?) {
  var names = List<Text>(), size = 0, next: u32? = none
  @entries.scan_from(start, (number, entry) => {
    if size < max_size { names.push(entry.name) } else { next = number }
    size += entry.name.size
    next is none
  })

  (names, next)
}

pub fn Numbering.number(self, name: Str) -> u32? {
  // A number leads back to its name, so different names never share one.
  claim if result is some(number) { @name(number) is some(found) and found == name }
  claim (result is not none) == @has(name)

  choice = @choice_for(name)
  if choice.is_own { choice.number } else { none }
}

pub fn Numbering.add(edit self, name: Str) {
  claim @number(name) is not none and @has(name)
  claim @grew_from(old self)

  var choice = @choice_for(name)
  if choice.number is none {
    @key = random_key()
    choice = @choice_for(name)
  }

  number = choice.number else panic("it has a key if it needs one")
  if not choice.is_own { @entries.insert(number, Entry { name }) }
}

// The store checks this of every change.
pub fn Numbering.only_grew_from(self, before: Numbering) -> Bool {
  // It reads only one change's edits, so both have to be states of the same table in that change.
  claim if @entries.has_same_origin(before.entries) { result == @keeps_entries_of(before) }

  @keeps_key_of(before) and @entries.all_old_rows(before.entries, _ => false)
}

fn Numbering.keeps_key_of(self, before: Numbering) -> Bool {
  before.key is none or @key == before.key
}

// `is_own` says whether the name has that number already.
data Choice { index: Int, number: u32?, is_own: Bool }

// Returns the name's first choice of number that no other name has.
fn Numbering.choice_for(self, name: Str) -> Choice {
  claim result.index >= 0 and not @is_anothers(name, result.index)
  claim every earlier in 0..result.index { @is_anothers(name, earlier) }
  claim result.number == @nth_choice(name, result.index)
  claim result.is_own == (result.number is some(number) and @entries.row(number) is not none)

  var index = 0
  loop {
    number = @nth_choice(name, index) else return Choice { index, number: none, is_own: false }
    is_own = @entries.read(number, entry => entry.name == name)
    if is_own is not some(false) { return Choice { index, number, is_own: is_own is not none } }
    index += 1
  }
}

// Returns none if that takes the key, and there's none yet.
fn Numbering.nth_choice(self, name: Str, choice: Int) -> u32? {
  if choice >= public_choices {
    return u32.wrap(siphash.siphash13(try @key, u64(choice), name))
  }

  hash = sha256.sha256(name).be32(0) else panic("a digest has 32 bytes")
  hash +% u32.wrap(choice)
}

// ## The rules

spec fn Numbering.is_anothers(self, name: Str, choice: Int) -> Bool {
  @nth_choice(name, choice) is some(number)
    and @entries.row(number) is some(entry)
    and entry.name != name
}

// A name has a number if one of its choices is its own, and all those before it are others'.
pub spec fn Numbering.has(self, name: Str) -> Bool {
  opaque

  any choice: Int {
    choice >= 0
      and @nth_choice(name, choice) is some(number)
      and @entries.row(number) is some(entry)
      and entry.name == name
      and every earlier in 0..choice { @is_anothers(name, earlier) }
  }
}

pub spec fn Numbering.has_names_of(self, before: Numbering) -> Bool {
  every name: Text {
    if before.has(name) { @has(name) }
  }
}

// It's a later state of the same table in one change, so the store's check passes.
pub spec fn Numbering.grew_from(self, before: Numbering) -> Bool {
  @entries.has_same_origin(before.entries) and @keeps_entries_of(before) and @has_names_of(before)
}

pub spec fn Numbering.keeps_entries_of(self, before: Numbering) -> Bool {
  @keeps_key_of(before) and every number: u32 {
    if before.entries.row(number) is some(entry) { @entries.row(number) == entry }
  }
}

// Whatever names are added later, a name keeps its number.
pub proof fn numbers_are_kept(before: Numbering, after: Numbering, name: Text) {
  require after.keeps_entries_of(before)
  claim if before.number(name) is some(number) { after.number(name) == number }
  claim if before.has(name) { after.has(name) }
}

// What each change keeps, any number of them keep.
pub proof fn entries_stay_kept(first: Numbering, second: Numbering, third: Numbering) {
  require second.keeps_entries_of(first), third.keeps_entries_of(second)
  claim third.keeps_entries_of(first)
}
