// What a grower holds back to sow, and what that leaves them to spare.
part of state

pub fn State.held_back_by(self, batch_id: Str, grower_id: Str) -> HeldBack {
  @held_back.get((batch_id, grower_id)) else 0
}

pub fn State.portions_of(
  self,
  batch_id: Str,
  grower_id: Str,
  saved: Harvest,
  take tally: Tally,
) -> Portions {
  Portions { saved: saved.seeds, held_back: @held_back_by(batch_id, grower_id), tally }
}

// Whether this grower has seed that a further top-up could ask for.
pub fn State.has_seed_to_spare(self, batch_id: Str, grower_id: Str, portions: Portions) -> Bool {
  if @exclusions.has((batch_id, grower_id)) or portions.tally.has_come_short() { return false }
  portions.spare() > 0
}

// ## What the claims go by

// Each share goes by what its grower holds back now, and takes none of that.
pub spec fn State.is_spared_by(self, batch_id: Str, blend: Blend) -> Bool {
  every share in blend.shares {
    share.held_back == (@held_back.row((batch_id, share.grower_id)) else 0)
      and share.drawn + share.held_back <= share.harvest.seeds
  }
}

// What a grower holds back is part of what they saved, and no confirmed batch has had or awaits it.
pub spec fn State.spares_held_seed(self) -> Bool {
  every batch_id: Text {
    every grower_id: Text { @keeps_held_seed(batch_id, grower_id) }
  }
}

pub spec fn State.keeps_held_seed(self, batch_id: Str, grower_id: Str) -> Bool {
  held = @held_back.row((batch_id, grower_id)) else return true
  saved = @returns.row((batch_id, grower_id)) else return false
  if held > saved.harvest.seeds { return false }
  if @batches.row(batch_id)?.stage is not some(:confirmed(_, _)) { return true }

  // No count is of more than was asked for, but a proof starts from any rows at all.
  asked = @latest_request_of(batch_id, grower_id)
  settled = @top_ups.row(batch_id)?.tally_of(grower_id).settled else 0
  held + settled + min(@came_from(batch_id, grower_id) else asked, asked) <= saved.harvest.seeds
}

// They aren't set aside, have never come short, and keep more than they hold back.
pub spec fn State.could_give_more(self, batch_id: Str, grower_id: Str) -> Bool {
  saved = @returns.row((batch_id, grower_id)) else return false
  asked = @latest_request_of(batch_id, grower_id)
  kept = saved.harvest.seeds
    - @handed_over_by(batch_id, grower_id)
    - @still_asked_of(batch_id, grower_id)
  @has_usable_return(batch_id, grower_id)
    and @top_ups.row(batch_id)?.tally_of(grower_id).was_short != true
    and (@came_from(batch_id, grower_id) else asked) == asked
    and kept > (@held_back.row((batch_id, grower_id)) else 0)
}
