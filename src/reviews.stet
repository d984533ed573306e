// Reviewing a blend, and confirming it. Both name the revision that the librarian was looking at.
import calls { Seen }
import server/backend { Staff, Tx }
import ../share/blend { Blend }
import ./access
import ./letters
import ./state { Batch, Review, State }

export mutation start(_: Staff, edit db: State, edit tx: Tx, id: Text, revision: Seen<Int>) {
  claim succeeds == is_ready(old db, id, revision.value)
  claim if succeeds { is_reviewing(db, tx.user_id, id) }

  batch = access.open_batch(db, id)
  revision.check_unchanged(
    batch.revision,
    message: "This blend has just changed. Have another look at it.",
  )
  blend = db.draft_blend(id, batch.target)
  check_meets_target(blend)

  review = Review { librarian_id: tx.user_id, revision: batch.revision, blend }
  db.batches.put(id, Batch { ..batch, stage: :in_review(review) })
}

const must_review_again =
  "A return or the target has changed since you reviewed this blend. Review it again."

export mutation confirm(_: Staff, edit db: State, edit tx: Tx, id: Text, revision: Seen<Int>) {
  claim succeeds == (is_ready(old db, id, revision.value) and is_reviewing(old db, tx.user_id, id))
  claim if succeeds {
    db.batches.row(id)?.stage is some(:confirmed(saved, _)) and saved.blend.is_fair()
  }

  claim if succeeds {
    db.batches.row(id)?.stage is some(:confirmed(saved, _)) and every grower_id: Text {
      taken = saved.blend.taken_from(grower_id)
      taken == 0
        or (db.returns.row((id, grower_id)) is some(reported)
          and taken + db.held_back_by(id, grower_id) <= reported.harvest.seeds)
    }
  }

  claim if succeeds { letters.write_to_growers(batch_id: id) returned _ }

  batch = access.open_batch(db, id)
  review = access.own_review(tx.user_id, batch)
    else fail calls.invalid("Review this blend yourself before you confirm it.")
  revision.check_unchanged(batch.revision, message: must_review_again)

  blend = db.draft_blend(id, batch.target)
  if not review.is_current(batch, blend) { fail calls.invalid(must_review_again) }
  check_meets_target(blend)

  prove every grower_id: Text { blend.taken_from(grower_id) == blend.drawn_from(grower_id) }
  db.batches.put(id, Batch { ..batch, stage: :confirmed(review, tx.now) })
  letters.write_to_growers(db, edit tx, id)
}

// The batch is open, it's still as the librarian saw it, and its blend meets its target.
spec fn is_ready(db: State, id: Str, seen_revision: Int) -> Bool {
  db.batches.row(id) is some(batch)
    and batch.stage is :collecting | :in_review(_)
    and batch.revision == seen_revision
    and db.draft_blend(id, batch.target).is_on_target()
}

// The librarian's review is of the batch as it is now.
spec fn is_reviewing(db: State, librarian_id: Str, id: Str) -> Bool {
  db.batches.row(id) is some(batch)
    and batch.stage == :in_review(Review {
      librarian_id,
      revision: batch.revision,
      blend: db.draft_blend(id, batch.target),
    })
}

fn check_meets_target(blend: Blend) {
  claim succeeds == blend.is_on_target()

  if blend.missing_plants() > 0 {
    fail calls.invalid(
      "This blend has too few parent plants. It needs {blend.missing_plants().with_commas()} more."
    )
  }

  if blend.missing_seeds() != 0 {
    fail calls.invalid(
      "This blend has too few seeds. It needs {blend.missing_seeds().with_commas()} more."
    )
  }
}
