// Opening, editing and calling off a batch, and what every grower may know about one.
import calls { Edit, Seen }
import unicode
import server/backend { Staff, Tx, User }
import ../share/blend { Blend }
import ../share/jar { Jar }
import ../share/seeds { Name, Note, Target, Variety }
import ../share/status { Status }
import ./access
import ./letters
import ./state { Batch, State }

// What a librarian decides about a batch.
pub data Plan { target: Target, instructions: Note }
pub data NewBatch { variety: Variety, plan: Plan }

// A batch's totals, which say nothing of who grew what. `seeds` is what's offered while it's open,
// which leaves out what's held back, and all that was saved once it has closed.
pub data Totals { growers: Int, seeds: Int, parent_plants: Int }

pub data Summary {
  key id: Text,
  variety: Variety,
  target: Target,
  instructions: Note,
  status: Status,
  dated: Moment,  // When it was closed, or else when it was opened.
  totals: Totals,
}

pub fn summary(db: State, id: Str, batch: Batch, blend: Blend) -> Summary {
  // The rule on altering what's held back rests on `is_filling`, so that has to match what's shown.
  claim db.is_filling(id, batch) == (result.status is :awaiting_seed | :short)

  jar = db.jar_of(id, batch)
  totals = if jar is some(filling) {
    totals_of(batch, filling.contents())
  } else {
    totals_of(batch, blend)
  }

  Summary {
    id,
    variety: batch.variety,
    target: batch.target,
    instructions: batch.instructions,
    status: status_of(db, id, batch, blend, jar),
    dated: if batch.stage is :confirmed(_, at) | :called_off(at) { at } else { batch.opened_at },
    totals,
  }
}

fn totals_of(batch: Batch, blend: Blend) -> Totals {
  Totals {
    growers: blend.shares.count(share => share.drawn > 0),
    seeds: if batch.is_open() { blend.seeds_offered() } else { blend.seeds_saved() },
    parent_plants: blend.parent_plants(),
  }
}

fn status_of(db: State, id: Str, batch: Batch, blend: Blend, jar: Jar?) -> Status {
  match batch.stage {
    :collecting => if blend.meets_target() { :ready } else { :collecting }
    :in_review(review) => if review.is_current(batch, blend) { :in_review } else { :changed }
    :called_off(_) => :called_off
    :confirmed(_, _) if jar?.is_waiting() == true => :awaiting_seed
    :confirmed(_, _) if jar is some(filled) and db.is_short_and_unfinished(id, filled) => :short
    :confirmed(_, _) => :complete
  }
}

// These are in order of crop, and then of variety.
export query list_open(_: User, db: State) -> List<Summary> {
  access.open_batches(db).map(((id, batch)) => summary(db, id, batch, db.blend_of(id, batch)))
}

export mutation open(_: Staff, edit db: State, edit tx: Tx, new: NewBatch) -> Text {
  NewBatch { variety, plan } = new
  if not is_visible(variety.name) { fail calls.invalid(is_unseen, field: "variety.name") }
  if not is_visible(variety.crop) { fail calls.invalid(is_unseen, field: "variety.crop") }
  if db.batches.find(it => it.open_variety, variety.key()) is not none {
    fail calls.invalid("That variety already has an open batch.", field: "variety.name")
  }

  id = tx.new_id()
  Plan { target, instructions } = plan
  tidy = Variety { crop: trimmed(variety.crop), name: trimmed(variety.name) }
  db.batches.insert(id, Batch { variety: tidy, target, instructions, opened_at: tx.now })
  id
}

export mutation change_plan(_: Staff, edit db: State, id: Text, typed: Edit<Plan>) -> Plan {
  var batch = access.open_batch(db, id)
  plan = typed.over(Plan { target: batch.target, instructions: batch.instructions })
  if plan.target != batch.target { batch = batch.revised() }
  db.batches.put(id, Batch { ..batch, target: plan.target, instructions: plan.instructions })
  plan
}

// Closes a batch without a blend, so that every grower keeps all their seed.
export mutation call_off(_: Staff, edit db: State, edit tx: Tx, id: Text, revision: Seen<Int>) {
  claim if succeeds { letters.write_to_growers(batch_id: id) returned _ }

  batch = access.open_batch(db, id)
  revision.check_unchanged(
    batch.revision,
    message: "This batch has just changed. Have another look at it.",
  )
  db.batches.put(id, Batch { ..batch, stage: :called_off(tx.now) })
  letters.write_to_growers(db, edit tx, id)
}

// This isn't part of Name, since a batch that's already saved has to load whatever it's called.
fn is_visible(name: Name) -> Bool {
  name.chars.any(
    c => not (c.is_space()
      or unicode.is_default_ignorable(c)
      or unicode.category(c) is :control | :format
      or is_blank_symbol(c))
  )
}

// Blank braille, the stand-in for an object, and the null notehead are symbols that draw nothing.
fn is_blank_symbol(c: Char) -> Bool { c is '\u{2800}' | '\u{fffc}' | '\u{1d159}' }

const is_unseen = "Enter a name that can be seen."

fn trimmed(name: Name) -> Name {
  Name.of(Text(unicode.trim(name))) else panic("a name is more than spaces")
}
