// Reading a confirmed batch's jar from its blend, its latest top-up and its counts.
part of state

// A confirmed batch's jar, with all that has been ticked off or counted.
pub fn State.jar_of(self, batch_id: Str, batch: Batch) -> Jar? {
  claim (result is none) == (batch.stage is not :confirmed(_, _))
  claim if result is some(found) { found.round == (@top_ups.row(batch_id)?.round else 0) }
  claim if @is_valid() and @batches.row(batch_id) == batch and batch.stage is :confirmed(saved, _) {
    result is some(found)
      and found.target == batch.target
      and found.fits(saved.blend, batch.target.seeds)
      and every part in found.parts { @is_tally_of(batch_id, part.share.grower_id, part.tally) }
  }

  :confirmed(review, _) = batch.stage else return none
  jar: Jar = @top_ups.get(batch_id) else Jar(review.blend)
  parts = jar.parts.map(part => {
    came = @came(batch_id, jar.round, part.share.grower_id)
    Part { ..part, tally: Tally { ..part.tally, came } }
  })

  Jar { target: jar.target, round: jar.round, parts }
}

// One grower's tally in a confirmed batch's jar, without looking up everyone else's.
pub fn State.tally_of(self, batch_id: Str, confirmed: Blend, grower_id: Str) -> Tally {
  claim if @is_valid()
      and @batches.row(batch_id)?.stage is some(:confirmed(review, _))
      and review.blend == confirmed {
    @is_tally_of(batch_id, grower_id, result)
      and result.settled + result.asked
        <= (@returns.row((batch_id, grower_id))?.harvest.seeds else 0)
  }

  (round, tally) = match @top_ups.get(batch_id) {
    some(jar) => (jar.round, jar.tally_of(grower_id))
    none => (0, Tally { asked: confirmed.drawn_from(grower_id) })
  }

  Tally { ..tally, came: @came(batch_id, round, grower_id) }
}

// How many times a batch's jar has been topped up.
pub fn State.round_of(self, batch_id: Str) -> Int { @top_ups.get(batch_id)?.round else 0 }

fn State.came(self, batch_id: Str, round: Int, grower_id: Str) -> Int? {
  @counts.get((batch_id, round, grower_id)).map(came => Int(came))
}

// Whether the batch is "Short", so that its jar can be topped up or finished.
pub fn State.is_short_and_unfinished(self, batch_id: Str, jar: Jar) -> Bool {
  // A rule and the status both rest on this, so only this claim would notice a mistake in it.
  claim result == (jar.is_short() and @finished.row(batch_id) is none)

  jar.is_short() and not @finished.has(batch_id)
}

// Whether the batch is "Awaiting seed" or "Short".
pub fn State.is_filling(self, batch_id: Str, batch: Batch) -> Bool {
  jar = @jar_of(batch_id, batch) else return false
  jar.is_waiting() or @is_short_and_unfinished(batch_id, jar)
}

// ## What the claims go by

// What the latest round asks of a grower, whether or not it has come. That's their original share,
// unless there's been a top-up.
pub spec fn State.latest_request_of(self, batch_id: Str, grower_id: Str) -> Int {
  @top_ups.row(batch_id)?.tally_of(grower_id).asked else @original_share_of(batch_id, grower_id)
}

// How much of that came, if it's been ticked off or counted.
pub spec fn State.came_from(self, batch_id: Str, grower_id: Str) -> Int? {
  if @batches.row(batch_id)?.stage is not some(:confirmed(_, _)) { return none }
  round = @top_ups.row(batch_id)?.round else 0
  came = try @counts.row((batch_id, round, grower_id))
  some(came)
}

pub spec fn State.handed_over_by(self, batch_id: Str, grower_id: Str) -> Int {
  (@top_ups.row(batch_id)?.tally_of(grower_id).settled else 0)
    + (@came_from(batch_id, grower_id) else 0)
}

// The latest request, or 0 once that's been ticked off or counted.
pub spec fn State.still_asked_of(self, batch_id: Str, grower_id: Str) -> Int {
  if @came_from(batch_id, grower_id) is none { @latest_request_of(batch_id, grower_id) } else { 0 }
}

pub spec fn State.is_tally_of(self, batch_id: Str, grower_id: Str, tally: Tally) -> Bool {
  tally.asked == @latest_request_of(batch_id, grower_id)
    and tally.came == @came_from(batch_id, grower_id)
    and tally.settled + (tally.came else 0) == @handed_over_by(batch_id, grower_id)
}

// Only a confirmed batch is topped up, and neither its blend nor its top-up would overfill the jar.
pub spec fn State.has_fitting_jar(self, batch_id: Str) -> Bool {
  batch = @batches.row(batch_id) else return @top_ups.row(batch_id) is none
  :confirmed(review, _) = batch.stage else return @top_ups.row(batch_id) is none
  review.blend.shares.sum(share => share.drawn) <= batch.target.seeds
    and review.blend.target == batch.target
    and if @top_ups.row(batch_id) is some(jar) {
      jar.target == batch.target and jar.fits(review.blend, batch.target.seeds)
    }
}
