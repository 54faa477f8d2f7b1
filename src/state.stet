// What the broker saves, and the rules that every change to it has to follow.
import server/saved_state
import server/store
import ./backlog { Backlog }
import ./disguises { Disguise }
import ./names { Names }
import ./policies { Config }
import ./records { Record }

// This outlasts the reviewer's policy, so that old reports can still be looked up.
pub data Enrollment { disguise: Disguise, first_record: Int }

pub type State {
  pub readonly backlog: Backlog = Backlog(),
  pub readonly names: Names = Names(),
  reviewers: store.Table<Text, Enrollment> = store.Table(),
  // What the backlog's names were learned by: a version, and the config's `fields` as JSON.
  pub learned_fields: Text = "",
}

pub State is store.Tables

pub fn State.new() -> State { State {} }

pub const database = saved_state.Database<State>.new()

pub State is saved_state.Stored {
  fn rules(before: State, after: State, edit tx: saved_state.Tx) {
    numbers_go_on = after.backlog.next >= before.backlog.next
    kept_order = tx.keeps_rule("a record's number is never used again", numbers_go_on)
    proved require kept_order

    numbers_are_kept = after.names.numbering.only_grew_from(before.names.numbering)
    kept_numbers = tx.keeps_rule("a name's number is never changed or removed", numbers_are_kept)
    proved require kept_numbers

    keys_are_kept = after.reviewers.all_old_rows(before.reviewers, _ => false)
    kept_keys = tx.keeps_rule("a reviewer's keys are never changed or removed", keys_are_kept)
    proved require kept_keys

    domains_are_kept = after.names.domains.only_grew_from(before.names.domains)
    kept_domains =
      tx.keeps_rule("a domain or an alias that it keeps is never dropped", domains_are_kept)
    proved require kept_domains

    // These are in the words that the other proofs use, and never run. Only tests skip them.
    if not tx.skips_proof {
      proved require after.names.numbering.keeps_entries_of(before.names.numbering)
      proved require after.keeps_enrollments_of(before)
      proved require after.backlog.continues(before.backlog)
      proved require if before.is_valid() { after.is_valid() }
    }
  }
}

spec fn State.keeps_enrollments_of(self, before: State) -> Bool {
  every reviewer: Text {
    if before.enrollment(reviewer) is some(enrollment) { @enrollment(reviewer) == enrollment }
  }
}

spec fn State.is_valid(self) -> Bool {
  @backlog.has_no_gaps() and every reviewer: Text {
    if @enrollment(reviewer) is some(enrollment) { enrollment.first_record <= @backlog.next }
  }
}

pub proof fn new_state_is_valid() { claim State {}.is_valid() }

pub fn State.list_domains(edit self, config: Config, start: u32) -> u32? {
  @names.list(config.domains, start)
}

pub fn State.apply_config(edit self, config: Config) {
  for reviewer, _ in config.reviewers { @enroll(reviewer) }
  for name in config.names { @names.declare(name) }
  @names.add_missing_spellings()
}

pub fn State.has_applied(self, config: Config) -> Bool {
  applied = @with_config(config)

  // Applying a config only ever adds.
  applied.reviewers.size() == @reviewers.size() and applied.names.size() == @names.size()
}

fn State.with_config(self, config: Config) -> State {
  var draft = copy self
  draft.apply_config(config)
  draft
}

// Gives a reviewer its keys, unless it has them already.
fn State.enroll(edit self, reviewer: Str) {
  if @reviewers.has(reviewer) { return }
  @reviewers.insert(reviewer, Enrollment {
    disguise: Disguise.random(),
    first_record: @backlog.next,
  })
}

pub fn State.enrollment(self, reviewer: Str) -> Enrollment? { @reviewers.get(reviewer) }

// Returns the record's number. Its names are saved in the same change, so a feed seldom has to
// wait for another.
pub fn State.publish(edit self, record: Record, config: Config) -> Int {
  claim result == old @backlog.next
  claim if (old self).is_valid() {
    @backlog.json(result) is some(json) and json == record.json()
  }

  claim @names.can_replace_all(record, config)
  claim @only_published_since(old self)

  @names.learn(record, config)
  @backlog.push(record, config.backlog_bytes)
}

// This gives the rules' proof what it needs to know of any number of records.
pub spec fn State.only_published_since(self, before: State) -> Bool {
  @names.numbering.grew_from(before.names.numbering)
    and identical(@names.domains, before.names.domains)
    and identical(@reviewers, before.reviewers)
    and @backlog.continues(before.backlog)
    and if before.backlog.has_no_gaps() { @backlog.has_no_gaps() }
}

const dropped_per_change = 1 << 20

// Takes one step toward a `backlog_bytes` that has been lowered.
pub fn State.shrink_backlog(edit self, config: Config) {
  @backlog.shrink(config.backlog_bytes, dropped_per_change)
}

const relearned_per_change = 64 << 10

// Learns the names in some of the backlog's records again, and returns where to go on from. It
// passes over any that have left the backlog.
pub fn State.relearn(edit self, start: Int, config: Config) -> Int {
  claim @names.numbering.grew_from(old @names.numbering)

  first = max(start, @backlog.first)
  end = @backlog.end_of_batch(first, relearned_per_change)
  for number in first..end { @learn_again(number, config) }

  end
}

// Saves the names that a feed needs for this record, and for some that follow it. This one comes
// last, since the others might make more names known.
pub fn State.make_ready(edit self, number: Int, config: Config) {
  claim @is_ready(number, config) and @names.numbering.grew_from(old @names.numbering)

  _ = @relearn(number + 1, config)
  @learn_again(number, config)
}

// The record can't hold up any reviewer's feed.
pub spec fn State.is_ready(self, number: Int, config: Config) -> Bool {
  if @backlog.record(number) is some(record) { @names.can_replace_all(record, config) }
}

fn State.learn_again(edit self, number: Int, config: Config) {
  claim @is_ready(number, config) and @names.numbering.grew_from(old @names.numbering)

  if @backlog.record(number) is some(record) { @names.learn(record, config) }
}
