// A grower's own returns, and their share of each blend.
import calls { Edit, Seen }
import server/backend { User }
import server/private_rows { Private }
import ../share/blend { Blend }
import ../share/jar { Tally }
import ../share/seeds { Harvest, HeldBack, Note, seeds_text }
import ../share/status { Status }
import ./access
import ./batches
import ./state { Batch, Return, State }

// What a grower types in.
pub data Report { harvest: Harvest, held_back: HeldBack? = none, note: Note }
  where (held_back else 0) <= harvest.seeds, "You can't hold back more seeds than you saved."

// Holding back 0 is the same as leaving that blank.
fn Report.tidied(take self) -> Report {
  if @held_back == 0 { Report { ..self, held_back: none } } else { self }
}

fn Report.differs_only_in_held_back(self, other: Report) -> Bool {
  @harvest == other.harvest and @note == other.note
}

// Where a grower's seed has got to.
pub type Step = waiting | in_review | hand_over | received | not_needed | called_off

pub data OwnReturn {
  report: Report,
  handed_over: Int,
  still_asked: Int,
  is_top_up: Bool,  // Whether it's a top-up that asks for that.
  keep: Int,
  may_be_asked_for_more: Bool,  // Whether a further top-up could ask for some of that.
  step: Step,
  why_set_aside: Text?,
}

// A batch as one grower sees it.
pub data Standing { batch: batches.Summary, own: OwnReturn? }

// The grower is shown their own return, divided between just what they've handed over, what's still
// asked of them and what they keep. They're told to bring seed in only while a jar is waiting for
// it. What they keep includes what they hold back, and they're warned if they could give more.
spec fn is_truthful(db: State, grower_id: Str, shown: Standing) -> Bool {
  batch_id = shown.batch.id
  saved = db.returns.row((batch_id, grower_id)) else return shown.own is none
  own = shown.own else return false
  is_awaited = db.batches.row(batch_id)?.stage is some(:confirmed(_, _)) and own.still_asked > 0

  own.report.harvest == saved.harvest
    and (own.report.held_back else 0) == (db.held_back.row((batch_id, grower_id)) else 0)
    and own.handed_over == db.handed_over_by(batch_id, grower_id)
    and own.still_asked == db.still_asked_of(batch_id, grower_id)
    and own.handed_over >= 0
    and own.still_asked >= 0
    and own.keep >= 0
    and own.handed_over + own.still_asked + own.keep == saved.harvest.seeds
    and (own.step is :hand_over) == is_awaited
    and own.may_be_asked_for_more
      == (shown.batch.status is :awaiting_seed | :short and db.could_give_more(batch_id, grower_id))
    and if db.spares_held_seed() { (own.report.held_back else 0) <= own.keep }
}

export query standing(user: User, db: State, batch_id: Text) -> Standing {
  claim if succeeds and db.is_valid() {
    result.batch.id == batch_id and is_truthful(db, user.id, result)
  }

  standing_in(db, user, batch_id)
}

// Every batch that this grower has a return for, with the newest first.
export query mine(user: User, db: State) -> List<Standing> {
  claim if succeeds and db.is_valid() {
    every shown in result { is_truthful(db, user.id, shown) }
  }

  claim if succeeds and db.is_valid() {
    every id: Text {
      if db.returns.row((id, user.id)) is not none {
        any shown in result { shown.batch.id == id }
      }
    }
  }

  var standings = List<Standing>()
  for id in reverse access.own_batch_ids(db, user) { standings.push(standing_in(db, user, id)) }
  standings
}

export mutation report(user: User, edit db: State, batch_id: Text, typed: Report) {
  claim if succeeds {
    db.returns.row((batch_id, user.id))?.harvest == typed.harvest
      and (db.held_back.row((batch_id, user.id)) else 0) == (typed.held_back else 0)
  }

  if access.own_return(db, user, batch_id) is not none {
    fail calls.invalid("You already have a return for this batch. Change that one instead.")
  }

  save(edit db, user, batch_id, access.open_batch(db, batch_id), typed)
}

// A form may still be open when its blend is confirmed, so this one export takes an edit at any
// stage. By then, all that can change is what's held back.
export mutation change(user: User, edit db: State, batch_id: Text, typed: Edit<Report>) -> Report {
  claim if succeeds {
    db.returns.row((batch_id, user.id))?.harvest == result.harvest
      and (db.held_back.row((batch_id, user.id)) else 0) == (result.held_back else 0)
  }

  current = existing_report(db, user, batch_id)
  changed = typed.over(current).tidied()
  if changed == current { return changed }

  batch = access.batch(db, batch_id)
  match batch.stage {
    :collecting | :in_review(_) => save(edit db, user, batch_id, batch, changed)
    :confirmed(review, _) if changed.differs_only_in_held_back(current) =>
      alter_held_back(edit db, user, batch_id, batch, review.blend, changed)
    :confirmed(_, _) => fail calls.invalid(access.has_been_confirmed)
    :called_off(_) => fail calls.invalid(access.has_been_called_off)
  }

  changed
}

export mutation withdraw(user: User, edit db: State, batch_id: Text, seen: Seen<Report>) {
  claim if succeeds { db.returns.row((batch_id, user.id)) is none }

  batch = access.open_batch(db, batch_id)
  seen.check_unchanged(existing_report(db, user, batch_id))
  db.returns.remove((batch_id, user.id))
  db.held_back.remove((batch_id, user.id))
  db.batches.put(batch_id, batch.revised())
}

fn save(edit db: State, user: User, batch_id: Str, open_batch: Batch, typed: Report) {
  batch = open_batch.revised()
  db.batches.put(batch_id, batch)
  db.returns.put((batch_id, user.id), Return {
    harvest: typed.harvest,
    note: Private(user.id, typed.note),
    revision: batch.revision,
  })

  hold_back(edit db, user, batch_id, typed.held_back else 0)
}

// Alters a grower's number once the blend is confirmed. That only affects later top-ups, so it
// makes no new revision.
fn alter_held_back(
  edit db: State,
  user: User,
  batch_id: Str,
  batch: Batch,
  confirmed: Blend,
  typed: Report,
) {
  if not db.is_filling(batch_id, batch) {
    fail calls.invalid("This batch is in the library, so it can't be changed.")
  }

  tally = db.tally_of(batch_id, confirmed, user.id)
  kept = db.portions_of(batch_id, user.id, typed.harvest, tally).kept()
  if (typed.held_back else 0) > kept {
    fail calls.invalid(
      "You can hold back no more than you keep, which is {seeds_text(kept)}. The rest has been asked for already.",
      field: "held_back",
    )
  }

  hold_back(edit db, user, batch_id, typed.held_back else 0)
}

fn hold_back(edit db: State, user: User, batch_id: Str, seeds: HeldBack) {
  if seeds == 0 {
    db.held_back.remove((batch_id, user.id))
  } else {
    db.held_back.put((batch_id, user.id), seeds)
  }
}

fn existing_report(db: State, user: User, batch_id: Str) -> Report {
  saved = access.own_return(db, user, batch_id)
    else fail calls.not_found("You have no return for this batch.")
  report_of(db, user, batch_id, saved)
}

fn report_of(db: State, user: User, batch_id: Str, saved: Return) -> Report {
  Report {
    harvest: saved.harvest,
    held_back: access.own_held_back(db, user, batch_id),
    note: access.read_private(user, saved.note),
  }.tidied()
}

fn standing_in(db: State, user: User, batch_id: Str) -> Standing {
  claim if succeeds and db.is_valid() {
    result.batch.id == batch_id and is_truthful(db, user.id, result)
  }

  batch = access.batch(db, batch_id)
  blend = db.blend_of(batch_id, batch)
  summary = batches.summary(db, batch_id, batch, blend)
  saved = access.own_return(db, user, batch_id) else return Standing { batch: summary, own: none }
  tally = if batch.stage is :confirmed(_, _) {
    db.tally_of(batch_id, blend, user.id)
  } else {
    Tally { asked: blend.drawn_from(user.id) }
  }

  portions = db.portions_of(batch_id, user.id, saved.harvest, tally)
  own = OwnReturn {
    report: report_of(db, user, batch_id, saved),
    handed_over: tally.handed_over(),
    still_asked: tally.awaited(),
    is_top_up: tally.awaited() > 0 and not tally.top_ups.is_empty(),
    keep: portions.kept(),
    may_be_asked_for_more: summary.status.is_filling()
      and db.has_seed_to_spare(batch_id, user.id, portions),
    why_set_aside: access.why_set_aside(db, user, (batch_id, user.id)),
    step: step_for(summary.status, tally.awaited() > 0, tally.handed_over() > 0),
  }

  Standing { batch: summary, own }
}

table step_for(status: Status, is_awaited: Bool, has_given: Bool) -> Step {
  :called_off                       | _     | _     => :called_off
  :collecting or :ready or :changed | _     | _     => :waiting
  :in_review                        | _     | _     => :in_review
  _                                 | true  | _     => :hand_over
  _                                 | false | true  => :received
  _                                 | false | false => :not_needed
}
