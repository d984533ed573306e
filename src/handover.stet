// Counting in the seed that growers bring once a blend is confirmed.
import calls { Seen }
import server/backend { Staff }
import ../share/seeds { SeedsCame, seeds_text }
import ./access
import ./state { State }

// A tick is a count of all that was asked for, and none clears a tick or a count. `round` is the
// latest that the librarian had been shown.
export mutation count_in(
  librarian: Staff,
  edit db: State,
  batch_id: Text,
  grower_id: Text,
  round: Seen<Int>,
  came: SeedsCame?,
) {
  spec asked = old db.latest_request_of(batch_id, grower_id)
  claim if old db.is_valid() {
    succeeds
      == (old db.batches.row(batch_id)?.stage is some(:confirmed(_, _))
        and round.value == (old db.top_ups.row(batch_id)?.round else 0)
        and asked > 0
        and (came else 0) <= asked
        and not takes_held_seed(old db, batch_id, grower_id, came else asked))
  }

  claim if succeeds and old db.is_valid() { db.came_from(batch_id, grower_id) == came }
  claim every id: Text {
    every other: Text {
      if id != batch_id or other != grower_id {
        db.came_from(id, other) == old db.came_from(id, other)
      }
    }
  }

  :confirmed(review, _) = access.batch(db, batch_id).stage
    else fail calls.invalid("Seed is only handed over once its blend is confirmed.")
  latest = db.round_of(batch_id)
  round.check_unchanged(
    latest,
    message: "This jar has just been topped up. Have another look at it.",
  )
  tally = db.tally_of(batch_id, review.blend, grower_id)
  if tally.asked == 0 {
    fail calls.invalid(if latest == 0 { takes_no_seed } else { is_final })
  }

  if (came else 0) > tally.asked {
    fail calls.invalid("They were only asked for {seeds_text(tally.asked)}.", field: "came")
  }

  // Someone who came short may since have held back some of what they didn't bring.
  saved = access.any_return(db, librarian, batch_id, grower_id)
  portions = db.portions_of(batch_id, grower_id, saved.harvest, tally)
  if (came else tally.asked) > portions.most_to_count() {
    fail calls.invalid(
      "They're now holding back {seeds_text(portions.held_back)}, so no more than {portions.most_to_count().with_commas()} can be counted or awaited. Only they can lower that number.",
      field: "came",
    )
  }

  if came == tally.came { return }
  db.finished.remove(batch_id)
  match came {
    some(seeds) => db.counts.put((batch_id, latest, grower_id), seeds)
    none => db.counts.remove((batch_id, latest, grower_id))
  }
}

// Whether the latest request would take seed that's held back, if it took this many.
spec fn takes_held_seed(db: State, batch_id: Str, grower_id: Str, seeds: Int) -> Bool {
  held = db.held_back.row((batch_id, grower_id)) else return false
  settled = db.top_ups.row(batch_id)?.tally_of(grower_id).settled else 0
  held + settled + seeds > (db.returns.row((batch_id, grower_id))?.harvest.seeds else 0)
}

const takes_no_seed = "This blend takes no seed from that grower."
const is_final = "The latest top-up takes no seed from that grower, and earlier counts are final."
