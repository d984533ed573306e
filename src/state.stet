// What the server saves. Rows are held in memory, and each change is synced to a log on disk before
// the reply is sent. rules.stet says how they may change, and access.stet who may see them.
import server/members
import server/private_rows { Private }
import server/saved_state
import server/store
import ../share/blend { Blend, Offer }
import ../share/jar { Jar, Part, Tally }
import ../share/portions { Portions }
import ../share/seeds { Harvest, HeldBack, Note, Reason, SeedsCame, Target, Variety, name_key }
import ./roles { Role }
import ./rules

// A form shows the message that follows each `where`.
pub type UserName = Text
  where not it.is_blank() and it.char_count() <= 100, "Enter a name of up to 100 characters."

pub data NameIndexes { namesakes: store.Index<Text> }

pub NameIndexes is store.Indexes<Text, UserName> {
  fn add_keys(edit self, _id: Text, name: UserName) { @namesakes.add(name_key(name)) }
}

// The blend that a librarian is looking over, as it was at that revision of its batch.
pub data Review { librarian_id: Text, revision: Int, blend: Blend }

pub type Stage =
  | collecting
  | in_review(Review)
  | confirmed(review: Review, at: Moment)
  | called_off(at: Moment)

// The library's next jar of one variety.
pub data Batch {
  variety: Variety,
  target: Target,
  instructions: Note,  // These tell growers how to hand their seed over.
  opened_at: Moment,
  revision: Int = 0,  // This goes up whenever the target or any of the returns changes.
  stage: Stage = :collecting,
}

pub fn Batch.is_open(self) -> Bool {
  // The rules rest on this, so only this claim would notice a mistake in it.
  claim result != (@stage is :confirmed(_, _) | :called_off(_))

  @stage is :collecting | :in_review(_)
}

pub fn Batch.revised(take self) -> Batch { Batch { ..self, revision: @revision + 1 } }

// Whether nothing has changed since the review began, given the batch's draft blend. The blends are
// compared too, in case a new release has changed how they're worked out.
pub fn Review.is_current(self, batch: Batch, draft: Blend) -> Bool {
  @revision == batch.revision and @blend == draft
}

pub data BatchIndexes { open_variety: store.Index<(Text, Text)> }

pub BatchIndexes is store.Indexes<Text, Batch> {
  fn add_keys(edit self, _id: Text, batch: Batch) {
    if batch.is_open() { @open_variety.add_unique(batch.variety.key()) }
  }
}

// What one grower saved for one batch. It's of that batch's variety. A note may say where they live
// or garden, so it's private. `revision` is the batch's, as of this return's last change.
pub data Return { harvest: Harvest, note: Private<Note>, revision: Int }

pub data ReturnIndexes { grower: store.Index<Text> }

pub ReturnIndexes is store.Indexes<(Text, Text), Return> {
  fn add_keys(edit self, key: (Text, Text), _saved: Return) { @grower.add(key.1) }
}

// A jar as a top-up left it, before any of what that asked for was counted in.
pub type TopUp = Jar where it.round > 0

pub type State {
  // By user id. Only librarians see another's, and two may be the same.
  pub names: store.Table<Text, UserName, store.InMemory, NameIndexes> = store.Table(),
  pub batches: store.Table<Text, Batch, store.InMemory, BatchIndexes> = store.Table(),  // by id
  // By batch id and grower id.
  pub returns: store.Table<(Text, Text), Return, store.InMemory, ReturnIndexes> = store.Table(),
  // What growers hold back to sow, unless that's 0, by batch id and grower id. It isn't part of a
  // return, since it can still be altered once the blend is confirmed.
  pub held_back: store.Table<(Text, Text), HeldBack> = store.Table(),
  // Why a return is set aside, by batch id and grower id. This outlasts a withdrawal, so that
  // reporting again doesn't undo it.
  pub exclusions: store.Table<(Text, Text), Private<Reason>> = store.Table(),
  // How many seeds came of each request, by batch id, round and grower id. A tick is a count of all
  // that was asked for.
  pub counts: store.Table<(Text, Int, Text), SeedsCame> = store.Table(),
  // Each jar's latest top-up, by batch id.
  pub top_ups: store.Table<Text, TopUp> = store.Table(),
  // When each short jar was finished as it is, by batch id.
  pub finished: store.Table<Text, Moment> = store.Table(),
  // Ticks as earlier releases saved them. old_ticks.stet empties this before any request is served.
  pub old_ticks: store.Table<(Text, Text), Moment> = store.Table(),
}

pub State is store.Tables { old_ticks as "receipts" }

pub const database = saved_state.Database<State>.new()

// Users sign in with an email address that they've shown is theirs. Their session is in a cookie.
pub const store_options: saved_state.Options = saved_state.Options {
  members: members.Options {
    token_transport: :cookie,
    names: :confirmed_emails,
    // So that an admin who leaves can be removed by another. Any admin can then demote or disable
    // the rest.
    top_role: Role.admin.rank(),
  },
}

pub State is saved_state.Stored {
  keeps_members = true
  keeps_jobs = true
  staff_role = Role.librarian.rank()  // The lowest rank for an export that takes `Staff`.

  // This runs after every change, whichever mutation, job or sign-up made it. If a rule is broken,
  // nothing is saved. A `proved require` has `stet prove` show that no mutation can break it.
  fn rules(before: State, after: State, edit tx: saved_state.Tx) {
    // A new table won't compile until it's listed here. Give it a rule first.
    State {
      names: _,
      batches: _,
      returns: _,
      held_back: _,
      exclusions: _,
      counts: _,
      top_ups: _,
      finished: _,
      old_ticks: _,
    } = after

    tx.guard_rule(
      "only a librarian can set someone else's name",
      rules.names_are_own(before, after, tx),
    )

    kept_batches = tx.keeps_rule(
      "only a librarian can open or change a batch",
      rules.librarians_run_batches(before, after, tx),
    )
    proved require kept_batches

    kept_returns = tx.keeps_rule(
      "only its grower can change what a return says",
      rules.growers_own_returns(before, after, tx),
    )
    proved require kept_returns

    kept_holds = tx.keeps_rule(
      "only its grower alters what's held back, until the batch is called off or in the library",
      rules.growers_hold_back_in_time(before, after, tx),
    )
    proved require kept_holds

    kept_exclusions = tx.keeps_rule(
      "only a librarian sets a return aside or puts it back",
      rules.librarians_set_aside(before, after, tx),
    )
    proved require kept_exclusions

    kept_counts = tx.keeps_rule(
      "only a librarian ticks off or counts seed, and only what a confirmed batch asked for",
      rules.counts_are_of_seed_asked_for(before, after, tx),
    )
    proved require kept_counts

    kept_final = tx.keeps_rule(
      "a top-up makes the earlier ticks and counts final",
      rules.earlier_counts_are_final(before, after),
    )
    proved require kept_final

    kept_top_ups = tx.keeps_rule(
      "only a librarian tops a jar up, while it's short and from what really came",
      rules.top_ups_follow_what_came(before, after, tx),
    )
    proved require kept_top_ups

    kept_full = tx.keeps_rule(
      "a top-up would give the jar its seeds and its parent plants",
      rules.top_ups_meet_targets(before, after),
    )
    proved require kept_full

    kept_spared = tx.keeps_rule(
      "a jar never asks for, or counts, seed that's held back",
      rules.jars_spare_held_seed(before, after),
    )
    proved require kept_spared

    kept_finished = tx.keeps_rule(
      "only a librarian finishes a jar, and only while it's short",
      rules.only_short_jars_are_finished(before, after, tx),
    )
    proved require kept_finished

    kept_undoing = tx.keeps_rule(
      "changing a tick or a count undoes finishing",
      rules.counts_undo_finishing(before, after),
    )
    proved require kept_undoing

    kept_old_ticks = tx.keeps_rule(
      "an earlier release's tick only ever becomes a count of the whole share",
      rules.old_ticks_become_full_counts(before, after),
    )
    proved require kept_old_ticks

    kept_variety = tx.keeps_rule(
      "a batch is never removed, and keeps its variety",
      rules.varieties_are_fixed(before, after),
    )
    proved require kept_variety

    kept_revisions = tx.keeps_rule(
      "a change to a return or a target makes a new revision",
      rules.changes_are_counted(before, after),
    )
    proved require kept_revisions

    kept_closed = tx.keeps_rule(
      "only an open batch and its returns can change",
      rules.only_open_batches_change(before, after),
    )
    proved require kept_closed

    kept_start = tx.keeps_rule(
      "a librarian begins their own review, of the current revision",
      rules.reviews_begin_current(before, after, tx),
    )
    proved require kept_start

    kept_review = tx.keeps_rule(
      "a librarian confirms just the blend that they reviewed",
      rules.confirmed_as_reviewed(before, after, tx),
    )
    proved require kept_review

    kept_target = tx.keeps_rule(
      "a confirmed blend has its seeds and its parent plants",
      rules.targets_are_met(before, after),
    )
    proved require kept_target

    kept_everyone = tx.keeps_rule(
      "a blend leaves out no return, unless it's set aside",
      rules.no_return_is_left_out(before, after),
    )
    proved require kept_everyone

    kept_offers = tx.keeps_rule(
      "a blend goes by what's held back as it's confirmed, and takes none of that",
      rules.blends_spare_held_seed(before, after),
    )
    proved require kept_offers

    kept_fair = tx.keeps_rule("a confirmed blend is fair", rules.blends_are_fair(before, after))
    proved require kept_fair

    // `invariants` guards this, and its proof rests on the rows that a change doesn't read.
    if not tx.skips_proof {
      proved require if before.is_valid() {
        every id: Text { after.has_fitting_jar(id) }
      }

      // The rules about held seed each look at one kind of change, and this is what they add up to.
      proved require if before.is_valid() and before.spares_held_seed() { after.spares_held_seed() }
    }
  }

  // These run after every change too. A new release also tests them on all the rows that it finds,
  // so other proofs can rest on `is_valid`.
  fn invariants(before: State, after: State, edit checks: saved_state.Checks) {
    are_saved = rules.draws_were_saved(before, after)
    kept_draws = checks.keeps_rule("a blend draws only on what was saved for its batch", are_saved)
    proved require kept_draws

    kept_returns = checks.keeps_rule(
      "a confirmed blend's returns stay as they were",
      rules.confirmed_returns_stay(before, after),
    )
    proved require kept_returns

    kept_owners = checks.keeps_rule(
      "a note or a reason belongs to the grower whom it's about",
      rules.growers_own_private_texts(before, after),
    )
    proved require kept_owners

    kept_held = checks.keeps_rule(
      "nobody holds back more than they saved",
      rules.held_seed_was_saved(before, after),
    )
    proved require kept_held

    do_fit = rules.jars_fit_their_blends(before, after)
    checks.guard_rule("a jar is of its batch's blend, and never exceeds its size", do_fit)

    // `have_passed` implies the other two, but the proof for a start only finds that if they're
    // named.
    proved require if before.is_valid() and checks.have_passed() and are_saved and do_fit {
      after.is_valid()
    }
  }
}

// What's true of the saved data at all times.
pub spec fn State.is_valid(self) -> Bool {
  (every id: Text {
    if @batches.row(id)?.stage is some(:confirmed(review, _)) { @backs(id, review.blend) }
  })
    and (every id: Text {
      if @batches.row(id) is not none { @has_fitting_jar(id) }
    })
    and every id: Text {
      if @top_ups.row(id) is not none { @has_fitting_jar(id) }
    }
}

// Only a confirmed batch is topped up, and neither its blend nor its top-up would overfill the jar.
pub spec fn State.has_fitting_jar(self, batch_id: Str) -> Bool {
  batch = @batches.row(batch_id) else return @top_ups.row(batch_id) is none
  :confirmed(review, _) = batch.stage else return @top_ups.row(batch_id) is none
  review.blend.shares.sum(share => share.drawn) <= batch.target.seeds
    and review.blend.target == batch.target
    and if @top_ups.row(batch_id) is some(jar) {
      jar.target == batch.target and jar.fits(review.blend, batch.target.seeds)
    }
}

// What a grower holds back is part of what they saved, and no confirmed batch has had or awaits it.
pub spec fn State.spares_held_seed(self) -> Bool {
  every batch_id: Text {
    every grower_id: Text { @keeps_held_seed(batch_id, grower_id) }
  }
}

pub spec fn State.keeps_held_seed(self, batch_id: Str, grower_id: Str) -> Bool {
  held = @held_back.row((batch_id, grower_id)) else return true
  saved = @returns.row((batch_id, grower_id)) else return false
  if held > saved.harvest.seeds { return false }
  if @batches.row(batch_id)?.stage is not some(:confirmed(_, _)) { return true }

  // No count is of more than was asked for, but a proof starts from any rows at all.
  asked = @latest_request_of(batch_id, grower_id)
  settled = @top_ups.row(batch_id)?.tally_of(grower_id).settled else 0
  held + settled + min(@came_from(batch_id, grower_id) else asked, asked) <= saved.harvest.seeds
}

pub proof fn new_state_is_valid() { claim State {}.is_valid() and State {}.spares_held_seed() }

// Whether each share is of a different one of the batch's returns, and takes no more than that has.
pub spec fn State.backs(self, batch_id: Str, blend: Blend) -> Bool {
  blend.has_each_grower_once() and every share in blend.shares {
    @has_usable_return(batch_id, share.grower_id)
      and @returns.row((batch_id, share.grower_id)) is some(saved)
      and share.harvest == saved.harvest
      and share.drawn <= saved.harvest.seeds
  }
}

// Whether the grower has a return for this batch, and it isn't set aside.
pub spec fn State.has_usable_return(self, batch_id: Str, grower_id: Str) -> Bool {
  @returns.row((batch_id, grower_id)) is not none and @exclusions.row((batch_id, grower_id)) is none
}

pub spec fn State.leaves_nobody_out(self, batch_id: Str, blend: Blend) -> Bool {
  every grower_id: Text {
    if @has_usable_return(batch_id, grower_id) {
      any share in blend.shares { share.grower_id == grower_id }
    }
  }
}

pub fn State.held_back_by(self, batch_id: Str, grower_id: Str) -> HeldBack {
  @held_back.get((batch_id, grower_id)) else 0
}

// Each share goes by what its grower holds back now, and takes none of that.
pub spec fn State.is_spared_by(self, batch_id: Str, blend: Blend) -> Bool {
  every share in blend.shares {
    share.held_back == (@held_back.row((batch_id, share.grower_id)) else 0)
      and share.drawn + share.held_back <= share.harvest.seeds
  }
}

// The blend that a batch's returns would make now, leaving out any that are set aside.
pub fn State.draft_blend(self, batch_id: Str, target: Target) -> Blend {
  claim result.target == target and result.is_fair()
  claim @backs(batch_id, result) and @leaves_nobody_out(batch_id, result)
  claim @is_spared_by(batch_id, result)

  rows = @returns.all().under(batch_id).to_list().filter(((key, _)) => not @exclusions.has(key))
  prove every i in 0..rows.size { rows[i].0.0 == batch_id }
  prove every i in 1..rows.size { rows[i - 1].0 < rows[i].0 }
  prove every i in 1..rows.size { rows[i - 1].0.1 < rows[i].0.1 }
  prove every grower_id: Text {
    if @has_usable_return(batch_id, grower_id) {
      any i in 0..rows.size { rows[i].0.1 == grower_id }
    }
  }

  offers = rows.map(((key, saved)) => Offer {
    grower_id: key.1,
    harvest: saved.harvest,
    held_back: @held_back_by(batch_id, key.1),
  })

  blend = Blend(target, offers)
  prove every i in 0..rows.size { blend.shares[i].grower_id == rows[i].0.1 }
  blend
}

// What a batch takes from each grower, or would if it were confirmed now.
pub fn State.blend_of(self, batch_id: Str, batch: Batch) -> Blend {
  claim if @is_valid() and @batches.row(batch_id) == batch {
    @backs(batch_id, result) and every grower_id: Text {
      result.taken_from(grower_id) == @original_share_of(batch_id, grower_id)
    }
  }

  match batch.stage {
    :collecting | :in_review(_) => @draft_blend(batch_id, batch.target)
    :confirmed(review, _) => review.blend
    :called_off(_) => @draft_blend(batch_id, batch.target).with_nothing_drawn()
  }
}

// How many seeds the blend itself asks of a grower. Until the batch closes, that may still change.
pub spec fn State.original_share_of(self, batch_id: Str, grower_id: Str) -> Int {
  batch = @batches.row(batch_id) else return 0
  if batch.stage is :called_off(_) { return 0 }
  if batch.stage is :confirmed(review, _) { return review.blend.taken_from(grower_id) }
  @draft_blend(batch_id, batch.target).taken_from(grower_id)
}

// ## Jars

// A confirmed batch's jar, with all that has been ticked off or counted.
pub fn State.jar_of(self, batch_id: Str, batch: Batch) -> Jar? {
  claim (result is none) == (batch.stage is not :confirmed(_, _))
  claim if result is some(found) { found.round == (@top_ups.row(batch_id)?.round else 0) }
  claim if @is_valid() and @batches.row(batch_id) == batch and batch.stage is :confirmed(saved, _) {
    result is some(found)
      and found.target == batch.target
      and found.fits(saved.blend, batch.target.seeds)
      and every part in found.parts { @is_tally_of(batch_id, part.share.grower_id, part.tally) }
  }

  :confirmed(review, _) = batch.stage else return none
  jar: Jar = @top_ups.get(batch_id) else Jar(review.blend)
  parts = jar.parts.map(part => {
    came = @came(batch_id, jar.round, part.share.grower_id)
    Part { ..part, tally: Tally { ..part.tally, came } }
  })

  Jar { target: jar.target, round: jar.round, parts }
}

// One grower's tally in a confirmed batch's jar, without looking up everyone else's.
pub fn State.tally_of(self, batch_id: Str, confirmed: Blend, grower_id: Str) -> Tally {
  claim if @is_valid()
      and @batches.row(batch_id)?.stage is some(:confirmed(review, _))
      and review.blend == confirmed {
    @is_tally_of(batch_id, grower_id, result)
      and result.settled + result.asked
        <= (@returns.row((batch_id, grower_id))?.harvest.seeds else 0)
  }

  (round, tally) = match @top_ups.get(batch_id) {
    some(jar) => (jar.round, jar.tally_of(grower_id))
    none => (0, Tally { asked: confirmed.drawn_from(grower_id) })
  }

  Tally { ..tally, came: @came(batch_id, round, grower_id) }
}

// Whether the batch is "Short", so that its jar can be topped up or finished.
pub fn State.is_short_and_unfinished(self, batch_id: Str, jar: Jar) -> Bool {
  // A rule and the status both rest on this, so only this claim would notice a mistake in it.
  claim result == (jar.is_short() and @finished.row(batch_id) is none)

  jar.is_short() and not @finished.has(batch_id)
}

// Whether the batch is "Awaiting seed" or "Short".
pub fn State.is_filling(self, batch_id: Str, batch: Batch) -> Bool {
  jar = @jar_of(batch_id, batch) else return false
  jar.is_waiting() or @is_short_and_unfinished(batch_id, jar)
}

pub fn State.portions_of(
  self,
  batch_id: Str,
  grower_id: Str,
  saved: Harvest,
  take tally: Tally,
) -> Portions {
  Portions { saved: saved.seeds, held_back: @held_back_by(batch_id, grower_id), tally }
}

// Whether this grower has seed that a further top-up could ask for.
pub fn State.has_seed_to_spare(self, batch_id: Str, grower_id: Str, portions: Portions) -> Bool {
  if @exclusions.has((batch_id, grower_id)) or portions.tally.has_come_short() { return false }
  portions.spare() > 0
}

// How many times a batch's jar has been topped up.
pub fn State.round_of(self, batch_id: Str) -> Int { @top_ups.get(batch_id)?.round else 0 }

fn State.came(self, batch_id: Str, round: Int, grower_id: Str) -> Int? {
  @counts.get((batch_id, round, grower_id)).map(came => Int(came))
}

// What the latest round asks of a grower, whether or not it has come. That's their original share,
// unless there's been a top-up.
pub spec fn State.latest_request_of(self, batch_id: Str, grower_id: Str) -> Int {
  @top_ups.row(batch_id)?.tally_of(grower_id).asked else @original_share_of(batch_id, grower_id)
}

// How much of that came, if it's been ticked off or counted.
pub spec fn State.came_from(self, batch_id: Str, grower_id: Str) -> Int? {
  if @batches.row(batch_id)?.stage is not some(:confirmed(_, _)) { return none }
  round = @top_ups.row(batch_id)?.round else 0
  came = try @counts.row((batch_id, round, grower_id))
  some(came)
}

pub spec fn State.is_tally_of(self, batch_id: Str, grower_id: Str, tally: Tally) -> Bool {
  tally.asked == @latest_request_of(batch_id, grower_id)
    and tally.came == @came_from(batch_id, grower_id)
    and tally.settled + (tally.came else 0) == @handed_over_by(batch_id, grower_id)
}

pub spec fn State.handed_over_by(self, batch_id: Str, grower_id: Str) -> Int {
  (@top_ups.row(batch_id)?.tally_of(grower_id).settled else 0)
    + (@came_from(batch_id, grower_id) else 0)
}

// The latest request, or 0 once that's been ticked off or counted.
pub spec fn State.still_asked_of(self, batch_id: Str, grower_id: Str) -> Int {
  if @came_from(batch_id, grower_id) is none { @latest_request_of(batch_id, grower_id) } else { 0 }
}

// They aren't set aside, have never come short, and keep more than they hold back.
pub spec fn State.could_give_more(self, batch_id: Str, grower_id: Str) -> Bool {
  saved = @returns.row((batch_id, grower_id)) else return false
  asked = @latest_request_of(batch_id, grower_id)
  kept = saved.harvest.seeds
    - @handed_over_by(batch_id, grower_id)
    - @still_asked_of(batch_id, grower_id)
  @has_usable_return(batch_id, grower_id)
    and @top_ups.row(batch_id)?.tally_of(grower_id).was_short != true
    and (@came_from(batch_id, grower_id) else asked) == asked
    and kept > (@held_back.row((batch_id, grower_id)) else 0)
}
