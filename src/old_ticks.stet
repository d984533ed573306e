// Earlier releases saved a tick for a share of the blend in a table of its own. Stet only upgrades
// a row within its table, so a start moves those ticks into the counts. Keep this for as long as
// one of those releases' data folders or backups may be opened.
import server/rules
import ./state { State, database }

// A change has a limit on its size. If the server stops partway, the next start moves the rest.
const ticks_per_change = 10_000

pub fn move_into_counts() {
  while database.state().old_ticks.size() > 0 {
    database.change(rules.no_caller(), (db, _) => move_some(edit db))
  }
}

fn move_some(edit db: State) {
  claim only_moves_ticks(old db, db)

  keys = db.old_ticks.all().limit(ticks_per_change).keys()
  for done, (batch_id, grower_id) in keys {
    invariant only_moves_ticks(old db, db)
    invariant every i in done..keys.size { db.old_ticks.row(keys[i]) is not none }

    some(:confirmed(review, _)) = db.batches.get(batch_id)?.stage
      else panic("seed was only ticked off once its blend was confirmed")
    db.old_ticks.remove((batch_id, grower_id))
    db.counts.insert((batch_id, 0, grower_id), review.blend.drawn_from(grower_id))
  }
}

// Each old tick that's gone has become a count of its grower's whole share, and nothing else has
// changed.
spec fn only_moves_ticks(before: State, after: State) -> Bool {
  identical(after, State { ..before, counts: after.counts, old_ticks: after.old_ticks })
    and (every key: (Text, Int, Text) {
      if key.1 != 0 { after.counts.row(key) == before.counts.row(key) }
    })
    and every key: (Text, Text) { is_same_or_moved(before, after, key.0, key.1) }
}

spec fn is_same_or_moved(before: State, after: State, batch_id: Str, grower_id: Str) -> Bool {
  (tick, count) =
    (after.old_ticks.row((batch_id, grower_id)), after.counts.row((batch_id, 0, grower_id)))
  if tick == before.old_ticks.row((batch_id, grower_id)) {
    return count == before.counts.row((batch_id, 0, grower_id))
  }

  tick is none
    and before.counts.row((batch_id, 0, grower_id)) is none
    and before.batches.row(batch_id)?.stage is some(:confirmed(review, _))
    and count == review.blend.drawn_from(grower_id)
}
