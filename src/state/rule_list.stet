// The rules that every change has to pass. src/rules.stet has the test behind each.
part of state

pub State is saved_state.Stored {
  keeps_members = true
  keeps_jobs = true
  staff_role = Role.librarian.rank()  // The lowest rank for an export that takes `Staff`.

  // This runs after every change, whichever mutation, job or sign-up made it. If a rule is broken,
  // nothing is saved. A `proved require` has `stet prove` show that no mutation can break it.
  fn rules(before: State, after: State, edit tx: saved_state.Tx) {
    // A new table won't compile until it's listed here. Give it a rule first.
    State {
      names: _,
      batches: _,
      returns: _,
      held_back: _,
      exclusions: _,
      counts: _,
      top_ups: _,
      finished: _,
      old_ticks: _,
    } = after

    tx.guard_rule(
      "only a librarian can set someone else's name",
      rules.names_are_own(before, after, tx),
    )

    kept_batches = tx.keeps_rule(
      "only a librarian can open or change a batch",
      rules.librarians_run_batches(before, after, tx),
    )
    proved require kept_batches

    kept_returns = tx.keeps_rule(
      "only its grower can change what a return says",
      rules.growers_own_returns(before, after, tx),
    )
    proved require kept_returns

    kept_holds = tx.keeps_rule(
      "only its grower alters what's held back, until the batch is called off or in the library",
      rules.growers_hold_back_in_time(before, after, tx),
    )
    proved require kept_holds

    kept_exclusions = tx.keeps_rule(
      "only a librarian sets a return aside or puts it back",
      rules.librarians_set_aside(before, after, tx),
    )
    proved require kept_exclusions

    kept_counts = tx.keeps_rule(
      "only a librarian ticks off or counts seed, and only what a confirmed batch asked for",
      rules.counts_are_of_seed_asked_for(before, after, tx),
    )
    proved require kept_counts

    kept_final = tx.keeps_rule(
      "a top-up makes the earlier ticks and counts final",
      rules.earlier_counts_are_final(before, after),
    )
    proved require kept_final

    kept_top_ups = tx.keeps_rule(
      "only a librarian tops a jar up, while it's short and from what really came",
      rules.top_ups_follow_what_came(before, after, tx),
    )
    proved require kept_top_ups

    kept_full = tx.keeps_rule(
      "a top-up would give the jar its seeds and its parent plants",
      rules.top_ups_meet_targets(before, after),
    )
    proved require kept_full

    kept_spared = tx.keeps_rule(
      "a jar never asks for, or counts, seed that's held back",
      rules.jars_spare_held_seed(before, after),
    )
    proved require kept_spared

    kept_finished = tx.keeps_rule(
      "only a librarian finishes a jar, and only while it's short",
      rules.only_short_jars_are_finished(before, after, tx),
    )
    proved require kept_finished

    kept_undoing = tx.keeps_rule(
      "changing a tick or a count undoes finishing",
      rules.counts_undo_finishing(before, after),
    )
    proved require kept_undoing

    kept_old_ticks = tx.keeps_rule(
      "an earlier release's tick only ever becomes a count of the whole share",
      rules.old_ticks_become_full_counts(before, after),
    )
    proved require kept_old_ticks

    kept_variety = tx.keeps_rule(
      "a batch is never removed, and keeps its variety",
      rules.varieties_are_fixed(before, after),
    )
    proved require kept_variety

    kept_revisions = tx.keeps_rule(
      "a change to a return or a target makes a new revision",
      rules.changes_are_counted(before, after),
    )
    proved require kept_revisions

    kept_closed = tx.keeps_rule(
      "only an open batch and its returns can change",
      rules.only_open_batches_change(before, after),
    )
    proved require kept_closed

    kept_start = tx.keeps_rule(
      "a librarian begins their own review, of the current revision",
      rules.reviews_begin_current(before, after, tx),
    )
    proved require kept_start

    kept_review = tx.keeps_rule(
      "a librarian confirms just the blend that they reviewed",
      rules.confirmed_as_reviewed(before, after, tx),
    )
    proved require kept_review

    kept_target = tx.keeps_rule(
      "a confirmed blend has its seeds and its parent plants",
      rules.targets_are_met(before, after),
    )
    proved require kept_target

    kept_everyone = tx.keeps_rule(
      "a blend leaves out no return, unless it's set aside",
      rules.no_return_is_left_out(before, after),
    )
    proved require kept_everyone

    kept_offers = tx.keeps_rule(
      "a blend goes by what's held back as it's confirmed, and takes none of that",
      rules.blends_spare_held_seed(before, after),
    )
    proved require kept_offers

    kept_fair = tx.keeps_rule("a confirmed blend is fair", rules.blends_are_fair(before, after))
    proved require kept_fair

    // `invariants` guards this, and its proof rests on the rows that a change doesn't read.
    if not tx.skips_proof {
      proved require if before.is_valid() {
        every id: Text { after.has_fitting_jar(id) }
      }

      // The rules about held seed each look at one kind of change, and this is what they add up to.
      proved require if before.is_valid() and before.spares_held_seed() { after.spares_held_seed() }
    }
  }

  // These run after every change too. A new release also tests them on all the rows that it finds,
  // so other proofs can rest on `is_valid`.
  fn invariants(before: State, after: State, edit checks: saved_state.Checks) {
    are_saved = rules.draws_were_saved(before, after)
    kept_draws = checks.keeps_rule("a blend draws only on what was saved for its batch", are_saved)
    proved require kept_draws

    kept_returns = checks.keeps_rule(
      "a confirmed blend's returns stay as they were",
      rules.confirmed_returns_stay(before, after),
    )
    proved require kept_returns

    kept_owners = checks.keeps_rule(
      "a note or a reason belongs to the grower whom it's about",
      rules.growers_own_private_texts(before, after),
    )
    proved require kept_owners

    kept_held = checks.keeps_rule(
      "nobody holds back more than they saved",
      rules.held_seed_was_saved(before, after),
    )
    proved require kept_held

    do_fit = rules.jars_fit_their_blends(before, after)
    checks.guard_rule("a jar is of its batch's blend, and never exceeds its size", do_fit)

    // `have_passed` implies the other two, but the proof for a start only finds that if they're
    // named.
    proved require if before.is_valid() and checks.have_passed() and are_saved and do_fit {
      after.is_valid()
    }
  }
}

// What's true of the saved data at all times.
pub spec fn State.is_valid(self) -> Bool {
  (every id: Text {
    if @batches.row(id)?.stage is some(:confirmed(review, _)) { @backs(id, review.blend) }
  })
    and (every id: Text {
      if @batches.row(id) is not none { @has_fitting_jar(id) }
    })
    and every id: Text {
      if @top_ups.row(id) is not none { @has_fitting_jar(id) }
    }
}

pub proof fn new_state_is_valid() { claim State {}.is_valid() and State {}.spares_held_seed() }
