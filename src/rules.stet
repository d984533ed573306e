// The tests behind `State.rules`. Each is given the saved data as it was before a change and as it
// is after, and looks only at the rows that changed.
import server/saved_state { Tx }
import ../share/blend { Blend }
import ../share/jar { Jar }
import ../share/seeds { SeedsCame }
import ./roles { Role }
import ./state { Batch, State }

// ## Who may change what

fn is_librarian(tx: Tx) -> Bool { tx.role >= Role.librarian.rank() }

pub fn names_are_own(before: State, after: State, tx: Tx) -> Bool {
  after.names.all_changes(before.names, (id, _, _) => id == tx.user_id or is_librarian(tx))
}

// All that a grower does to a batch is move its revision on. This doesn't call `revised`, or a
// slip there would change the rule too.
pub fn librarians_run_batches(before: State, after: State, tx: Tx) -> Bool {
  is_librarian(tx) or after.batches.all_changes(before.batches, (_, earlier, later) => {
    earlier is some(batch) and later == Batch { ..batch, revision: batch.revision + 1 }
  })
}

pub fn growers_own_returns(before: State, after: State, tx: Tx) -> Bool {
  after.returns.all_changes(before.returns, (key, _, _) => key.1 == tx.user_id)
}

pub fn growers_hold_back_in_time(before: State, after: State, tx: Tx) -> Bool {
  after.held_back.all_changes(before.held_back, (key, _, _) => {
    batch = before.batches.get(key.0) else return false
    key.1 == tx.user_id and (batch.is_open() or before.is_filling(key.0, batch))
  })
}

pub fn librarians_set_aside(before: State, after: State, tx: Tx) -> Bool {
  after.exclusions.all_changes(before.exclusions, (_, _, _) => is_librarian(tx))
}

// A note or a reason can be read by its owner, so that has to be the grower whom it's about.
pub fn growers_own_private_texts(before: State, after: State) -> Bool {
  notes = after.returns.all_changes(before.returns, (key, _, later) => {
    later is none or later?.note.owner == key.1
  })

  reasons = after.exclusions.all_changes(before.exclusions, (key, _, later) => {
    later is none or later?.owner == key.1
  })

  notes and reasons
}

// ## Jars

pub fn counts_are_of_seed_asked_for(before: State, after: State, tx: Tx) -> Bool {
  all_entered_counts(before, after, (key, later) => {
    some(:confirmed(review, _)) = after.batches.get(key.0)?.stage else return false
    asked = before.tally_of(key.0, review.blend, key.2).asked
    is_librarian(tx) and asked > 0 and (later else 0) <= asked
  })
}

pub fn earlier_counts_are_final(before: State, after: State) -> Bool {
  all_entered_counts(before, after, (key, _) => {
    key.1 == before.round_of(key.0) and key.1 == after.round_of(key.0)
  })
}

pub fn top_ups_follow_what_came(before: State, after: State, tx: Tx) -> Bool {
  after.top_ups.all_changes(before.top_ups, (id, _, later) => {
    next = later else return false
    jar = jar_in(before, id) else return false
    is_librarian(tx) and jar.is_short() and not before.finished.has(id) and follows(jar, next)
  })
}

// It carries over just what came in, and asks nothing of anyone who has come short.
fn follows(jar: Jar, next: Jar) -> Bool {
  if next.round != jar.round + 1 or next.parts.size != jar.parts.size { return false }
  for i, part in jar.parts {
    tally = next.parts[i].tally
    if next.parts[i].share != part.share or tally.settled != part.tally.handed_over() {
      return false
    }

    if part.tally.has_come_short() and (tally.asked > 0 or not tally.was_short) { return false }
  }

  next.target == jar.target
}

pub fn top_ups_meet_targets(before: State, after: State) -> Bool {
  after.top_ups.all_changes(
    before.top_ups,
    (_, _, later) => later?.contents().meets_target() != false,
  )
}

pub fn jars_fit_their_blends(before: State, after: State) -> Bool {
  after.batches.all_changes(before.batches, (id, _, _) => has_fitting_jar(after, id))
    and after.top_ups.all_changes(before.top_ups, (id, _, _) => has_fitting_jar(after, id))
}

fn has_fitting_jar(db: State, batch_id: Str) -> Bool {
  claim result == db.has_fitting_jar(batch_id)
  claim never panics
  claim terminates

  batch = db.batches.get(batch_id) else return not db.top_ups.has(batch_id)
  :confirmed(review, _) = batch.stage else return not db.top_ups.has(batch_id)
  if review.blend.target != batch.target
      or not are_within(review.blend.shares.map(share => share.drawn), batch.target.seeds) {
    return false
  }

  jar = db.top_ups.get(batch_id) else return true
  jar.target == batch.target
    and jar.parts.map(part => part.share) == review.blend.shares
    and are_within(jar.parts.map(part => part.tally.settled + part.tally.asked), batch.target.seeds)
}

// This can't overflow, whatever rows a start finds.
fn are_within(amounts: [Int], size: Size) -> Bool {
  proved require every amount in amounts { amount >= 0 }
  claim result == (amounts.sum() <= size)

  var room: Int = size
  for amount in amounts {
    if amount > room { return false }
    room -= amount
  }

  true
}

pub fn only_short_jars_are_finished(before: State, after: State, tx: Tx) -> Bool {
  after.finished.all_changes(before.finished, (id, _, later) => {
    is_librarian(tx) and (later is none or jar_in(before, id)?.is_short() == true)
  })
}

pub fn counts_undo_finishing(before: State, after: State) -> Bool {
  all_entered_counts(before, after, (key, _) => not after.finished.has(key.0))
}

fn jar_in(db: State, batch_id: Str) -> Jar? { db.jar_of(batch_id, try db.batches.get(batch_id)) }

// Tests each count that was entered, changed or cleared. An earlier release's tick was tested when
// it was entered, so moving it is left to the next rule.
fn all_entered_counts(
  before: State,
  after: State,
  rule: fn((Text, Int, Text), SeedsCame?) -> Bool,
) -> Bool {
  after.counts.all_changes(before.counts, (key, _, later) => {
    (batch_id, round, grower_id) = key
    is_moved = round == 0
      and before.old_ticks.has((batch_id, grower_id))
      and not after.old_ticks.has((batch_id, grower_id))
    is_moved or rule(key, later)
  })
}

pub fn old_ticks_become_full_counts(before: State, after: State) -> Bool {
  after.old_ticks.all_changes(before.old_ticks, (key, _, later) => {
    some(:confirmed(review, _)) = before.batches.get(key.0)?.stage else return false
    later is none
      and not before.counts.has((key.0, 0, key.1))
      and after.counts.get((key.0, 0, key.1)) == review.blend.drawn_from(key.1)
  })
}

// ## Seed that's held back

pub fn held_seed_was_saved(before: State, after: State) -> Bool {
  after.held_back.all_changes(
    before.held_back,
    (key, _, _) => holds_only_what_was_saved(after, key),
  )
    and after.returns.all_changes(
      before.returns,
      (key, _, _) => holds_only_what_was_saved(after, key),
    )
}

fn holds_only_what_was_saved(db: State, key: (Text, Text)) -> Bool {
  held = db.held_back.get(key) else return true
  db.returns.get(key) is some(saved) and held <= saved.harvest.seeds
}

pub fn blends_spare_held_seed(before: State, after: State) -> Bool {
  after.batches.all_changes(before.batches, (id, _, later) => {
    some(:confirmed(review, _)) = later?.stage else return true
    review.blend.shares.all(share => {
      share.held_back == after.held_back_by(id, share.grower_id) and share.drawn <= share.offered()
    })
  })
}

pub fn jars_spare_held_seed(before: State, after: State) -> Bool {
  top_ups_do = after.top_ups.all_changes(before.top_ups, (id, _, later) => {
    jar = later else return true
    jar.parts.all(part => {
      after.held_back_by(id, part.share.grower_id)
        <= part.share.harvest.seeds - part.tally.settled - part.tally.asked
    })
  })

  top_ups_do
    and after.held_back.all_changes(before.held_back, (key, _, _) => keeps_held_seed(after, key))
    and all_entered_counts(before, after, (key, _) => keeps_held_seed(after, (key.0, key.2)))
}

fn keeps_held_seed(db: State, key: (Text, Text)) -> Bool {
  held = db.held_back.get(key) else return true
  some(:confirmed(review, _)) = db.batches.get(key.0)?.stage else return true
  saved = db.returns.get(key) else return false
  held <= saved.harvest.seeds - db.tally_of(key.0, review.blend, key.1).in_or_awaited()
}

// ## What stays the same

pub fn varieties_are_fixed(before: State, after: State) -> Bool {
  after.batches.all_changes(before.batches, (_, earlier, later) => {
    earlier is none or later?.variety == earlier?.variety
  })
}

pub fn only_open_batches_change(before: State, after: State) -> Bool {
  after.batches.all_old_rows(before.batches, batch => batch.is_open())
    and after.returns.all_changes(before.returns, (key, _, _) => is_open(before, key.0))
    and after.exclusions.all_changes(before.exclusions, (key, _, _) => is_open(before, key.0))
}

fn is_open(db: State, batch_id: Str) -> Bool {
  db.batches.get(batch_id) is some(batch) and batch.is_open()
}

// ## Reviews

pub fn changes_are_counted(before: State, after: State) -> Bool {
  returns_count =
    after.returns.all_changes(before.returns, (key, _, _) => is_revised(before, after, key.0))
  holds_count = after.held_back.all_changes(before.held_back, (key, _, _) => {
    not is_open(before, key.0) or is_revised(before, after, key.0)
  })

  exclusions_count =
    after.exclusions.all_changes(before.exclusions, (key, _, _) => is_revised(before, after, key.0))
  targets_count = after.batches.all_changes(before.batches, (id, earlier, later) => {
    earlier is none
      or is_revised(before, after, id)
      or (later?.target == earlier?.target and later?.revision == earlier?.revision)
  })

  returns_count and holds_count and exclusions_count and targets_count
}

fn is_revised(before: State, after: State, batch_id: Str) -> Bool {
  before.batches.get(batch_id) is some(earlier)
    and after.batches.get(batch_id) is some(later)
    and later.revision > earlier.revision
}

pub fn reviews_begin_current(before: State, after: State, tx: Tx) -> Bool {
  after.batches.all_changes(before.batches, (_, earlier, later) => {
    some(:in_review(review)) = later?.stage else return true
    earlier?.stage == later?.stage
      or (earlier?.revision == review.revision and review.librarian_id == tx.user_id)
  })
}

pub fn confirmed_as_reviewed(before: State, after: State, tx: Tx) -> Bool {
  after.batches.all_changes(before.batches, (_, earlier, later) => {
    batch = later else return true
    :confirmed(review, _) = batch.stage else return true
    earlier is some(reviewed)
      and reviewed.stage == :in_review(review)
      and review.revision == batch.revision
      and review.librarian_id == tx.user_id
  })
}

// ## Confirmed blends

pub fn draws_were_saved(before: State, after: State) -> Bool {
  after.batches.all_changes(before.batches, (id, _, later) => {
    some(:confirmed(review, _)) = later?.stage else return true
    draws_on_returns(after, id, review.blend)
  })
}

// A blend's draws are tested as it's confirmed, and this keeps them right afterward.
pub fn confirmed_returns_stay(before: State, after: State) -> Bool {
  after.returns.all_changes(before.returns, (key, _, _) => not is_confirmed(before, key.0))
    and after.exclusions.all_changes(
      before.exclusions,
      (key, _, _) => not is_confirmed(before, key.0),
    )
}

fn is_confirmed(db: State, batch_id: Str) -> Bool {
  db.batches.get(batch_id)?.stage is some(:confirmed(_, _))
}

fn draws_on_returns(db: State, batch_id: Str, blend: Blend) -> Bool {
  claim result == db.backs(batch_id, blend)

  has_each_grower_once(blend) and blend.shares.all(share => {
    db.returns.get((batch_id, share.grower_id)) is some(saved)
      and not db.exclusions.has((batch_id, share.grower_id))
      and share.harvest == saved.harvest
      and share.drawn <= saved.harvest.seeds
  })
}

fn has_each_grower_once(blend: Blend) -> Bool {
  claim result == blend.has_each_grower_once()

  for i in 1..blend.shares.size {
    if blend.shares[i - 1].grower_id >= blend.shares[i].grower_id { return false }
  }

  true
}

pub fn targets_are_met(before: State, after: State) -> Bool {
  after.batches.all_changes(before.batches, (_, _, later) => {
    batch = later else return true
    :confirmed(review, _) = batch.stage else return true
    review.blend.target == batch.target and review.blend.meets_target()
  })
}

pub fn no_return_is_left_out(before: State, after: State) -> Bool {
  after.batches.all_changes(before.batches, (id, _, later) => {
    some(:confirmed(review, _)) = later?.stage else return true
    has_every_return(after, id, review.blend)
  })
}

fn has_every_return(db: State, batch_id: Str, blend: Blend) -> Bool {
  claim result == db.leaves_nobody_out(batch_id, blend)

  db.returns.all().under(batch_id).keys().all(key => {
    db.exclusions.has(key) or blend.shares.any(share => share.grower_id == key.1)
  })
}

pub fn blends_are_fair(before: State, after: State) -> Bool {
  after.batches.all_changes(before.batches, (_, _, later) => {
    some(:confirmed(review, _)) = later?.stage else return true
    is_fair(review.blend)
  })
}

fn is_fair(blend: Blend) -> Bool {
  claim result == blend.is_fair()

  blend.shares.all(
    a => a.drawn >= a.offered() or blend.shares.all(b => {
      (b.drawn - 1) * a.harvest.plants < (a.drawn + 1) * b.harvest.plants
    })
  )
}
