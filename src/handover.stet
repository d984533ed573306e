// Ticking off the seed that growers bring in once a blend is confirmed.
import calls
import server/backend { Staff, Tx }
import ./access
import ./state { State }

export mutation set_received(
  _: Staff,
  edit db: State,
  edit tx: Tx,
  batch_id: Text,
  grower_id: Text,
  is_received: Bool,
) {
  claim succeeds
    == (old db.batches.row(batch_id)?.stage is some(:confirmed(saved, _))
      and saved.blend.drawn_from(grower_id) > 0)
  claim if succeeds {
    (db.receipts.row((batch_id, grower_id)) is not none) == is_received
  }

  :confirmed(review, _) = access.batch(db, batch_id).stage
    else fail calls.invalid("Seed is only handed over once its blend is confirmed.")
  if review.blend.drawn_from(grower_id) == 0 {
    fail calls.invalid("This blend takes no seed from that grower.")
  }

  key = (batch_id, grower_id)
  if not is_received {
    db.receipts.remove(key)
  } else if not db.receipts.has(key) {
    db.receipts.insert(key, tx.now)
  }
}
