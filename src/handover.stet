// Counting in the seed that growers bring once a blend is confirmed.
import calls
import server/backend { Staff, Tx }
import ../share/seeds { SeedsCame, seeds_text }
import ./access
import ./state { State }

// A tick is a count of all that was asked for, and none clears a tick or a count.
export mutation count_in(
  _: Staff,
  edit db: State,
  edit tx: Tx,
  batch_id: Text,
  grower_id: Text,
  came: SeedsCame?,
) {
  claim succeeds
    == (old db.batches.row(batch_id)?.stage is some(:confirmed(saved, _))
      and saved.blend.drawn_from(grower_id) >= max(1, came else 0))
  claim if succeeds {
    (db.receipts.row((batch_id, grower_id)) is not none
        or db.counts.row((batch_id, grower_id)) is not none)
      == (came is not none)
  }

  :confirmed(review, _) = access.batch(db, batch_id).stage
    else fail calls.invalid("Seed is only handed over once its blend is confirmed.")
  tally = db.tally_of(batch_id, review.blend, grower_id)
  if tally.asked == 0 {
    fail calls.invalid("This blend takes no seed from that grower.")
  }

  if (came else 0) > tally.asked {
    fail calls.invalid("They were only asked for {seeds_text(tally.asked)}.", field: "came")
  }

  if came == tally.came { return }
  db.finished.remove(batch_id)
  key = (batch_id, grower_id)
  db.receipts.remove(key)
  db.counts.remove(key)
  seeds = came else return
  if seeds == tally.asked { db.receipts.insert(key, tx.now) } else { db.counts.insert(key, seeds) }
}
