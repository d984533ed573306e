// Drafting a batch's blend from its returns.
part of state

// The blend that a batch's returns would make now, leaving out any that are set aside.
pub fn State.draft_blend(self, batch_id: Str, target: Target) -> Blend {
  claim result.target == target and result.is_fair()
  claim @backs(batch_id, result) and @leaves_nobody_out(batch_id, result)
  claim @is_spared_by(batch_id, result)

  rows = @returns.all().under(batch_id).to_list().filter(((key, _)) => not @exclusions.has(key))
  prove every i in 0..rows.size { rows[i].0.0 == batch_id }
  prove every i in 1..rows.size { rows[i - 1].0 < rows[i].0 }
  prove every i in 1..rows.size { rows[i - 1].0.1 < rows[i].0.1 }
  prove every grower_id: Text {
    if @has_usable_return(batch_id, grower_id) {
      any i in 0..rows.size { rows[i].0.1 == grower_id }
    }
  }

  offers = rows.map(((key, saved)) => Offer {
    grower_id: key.1,
    harvest: saved.harvest,
    held_back: @held_back_by(batch_id, key.1),
  })

  blend = Blend(target, offers)
  prove every i in 0..rows.size { blend.shares[i].grower_id == rows[i].0.1 }
  blend
}

// What a batch takes from each grower, or would if it were confirmed now.
pub fn State.blend_of(self, batch_id: Str, batch: Batch) -> Blend {
  claim if @is_valid() and @batches.row(batch_id) == batch {
    @backs(batch_id, result) and every grower_id: Text {
      result.taken_from(grower_id) == @original_share_of(batch_id, grower_id)
    }
  }

  match batch.stage {
    :collecting | :in_review(_) => @draft_blend(batch_id, batch.target)
    :confirmed(review, _) => review.blend
    :called_off(_) => @draft_blend(batch_id, batch.target).with_nothing_drawn()
  }
}

// ## What the claims go by

// Whether the grower has a return for this batch, and it isn't set aside.
pub spec fn State.has_usable_return(self, batch_id: Str, grower_id: Str) -> Bool {
  @returns.row((batch_id, grower_id)) is not none and @exclusions.row((batch_id, grower_id)) is none
}

// Whether each share is of a different one of the batch's returns, and takes no more than that has.
pub spec fn State.backs(self, batch_id: Str, blend: Blend) -> Bool {
  blend.has_each_grower_once() and every share in blend.shares {
    @has_usable_return(batch_id, share.grower_id)
      and @returns.row((batch_id, share.grower_id)) is some(saved)
      and share.harvest == saved.harvest
      and share.drawn <= saved.harvest.seeds
  }
}

pub spec fn State.leaves_nobody_out(self, batch_id: Str, blend: Blend) -> Bool {
  every grower_id: Text {
    if @has_usable_return(batch_id, grower_id) {
      any share in blend.shares { share.grower_id == grower_id }
    }
  }
}

// How many seeds the blend itself asks of a grower. Until the batch closes, that may still change.
pub spec fn State.original_share_of(self, batch_id: Str, grower_id: Str) -> Int {
  batch = @batches.row(batch_id) else return 0
  if batch.stage is :called_off(_) { return 0 }
  if batch.stage is :confirmed(review, _) { return review.blend.taken_from(grower_id) }
  @draft_blend(batch_id, batch.target).taken_from(grower_id)
}
