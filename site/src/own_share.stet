// How much of a grower's return goes to the library, and how much they keep.
import calls
import widgets/dialog
import ../../share/reading_order { isolated }
import ../../share/seeds { plants_text, seeds_text, top_up_warning }
import ../../src/batches { Summary }
import ../../src/returns { OwnReturn, Step }
import ./return_forms { Editing, ReturnEditor }

pub view OwnShare(batch: Summary, own: OwnReturn) {
  live harvest = own.report.harvest
  live decision = calls.deciding_on(own.report)
  var editing: Editing? = none

  action withdraw() {
    skip if running

    detail =
      "None of your seed will go into this batch. You can report it again while the batch is open."
    if await dialog.confirm(
      "Withdraw your return?",
      detail: detail,
      accept: "Withdraw it",
      is_destructive: true,
    ) {
      await Server.returns.withdraw(batch.id, @decision.seen)
    }
  }

  if @editing is some(part) {
    <ReturnEditor batch={batch} report={own.report} part={part} on.close={@editing = none}/>
  } else {
    <hgroup>
      <h2>"Your share"</h2>
      <p>"You saved {seeds_text(@harvest.seeds)} from {plants_text(@harvest.plants)}."</p>
    </hgroup>
    <Division own={own} is_confirmed={batch.status.is_confirmed()}/>
    if own.why_set_aside is some(reason) {
      <p class="alert warning written">
        "A librarian has set your return aside, so it's all yours to keep. They said: {isolated(reason)}"
      </p>
    } else {
      <Advice step={own.step} is_top_up={own.is_top_up}/>
      <HowToTake own={own}/>
    }
    if own.may_be_asked_for_more { <p class="top-up-warning">{top_up_warning}</p> }
    if not own.report.note.is_blank() {
      <p class="written muted">"Your note: {isolated(own.report.note)}"</p>
    }
    if batch.status.is_open() {
      <div class="row">
        <button on.click={@editing = :whole_return}>"Change my return"</button>
        <button class="ghost" on.click={withdraw()}>"Withdraw"</button>
      </div>
    } else if batch.status.is_filling() {
      <div class="row">
        <button on.click={@editing = :held_back}>"Change what I hold back"</button>
      </div>
    }
  }
}

view Advice(step: Step, is_top_up: Bool) {
  <p class="alert" class.success={step is :hand_over | :received} role="status">
    match step {
      :waiting => "These figures move as others report, so keep all your seed until the blend is confirmed."
      :in_review => "A librarian is reviewing the blend. You can still change your return, and they'll review it again."
      :hand_over
        if is_top_up => "Some seed didn't arrive, so the library is topping up its jar. Please bring in what's still asked for."
      :hand_over => "The blend is confirmed. Please bring your share in."
      :received => "The library has your seed. Thank you!"
      :called_off => "This batch was called off, so all your seed is yours to keep."
      :not_needed => "None of your seed goes into this batch, so it's all yours."
    }
  </p>
}

pub view HowToTake(own: OwnReturn) {
  if own.step is :hand_over and own.report.harvest.how_to_take() is some(advice) {
    <p class="how-to-take">{advice}</p>
  }
}

const seeds_pictured = 50

// The figures, over a row of seeds that's colored in the same proportion.
view Division(own: OwnReturn, is_confirmed: Bool) {
  live colored = seeds_to_color(own.handed_over + own.still_asked, own.keep)
  live figures: List<Int> = if is_confirmed {
    [own.handed_over, own.still_asked, own.keep]
  } else {
    [own.still_asked, own.keep]
  }

  // Each figure needs room for its digits and commas, and for two more characters beside it.
  <dl class="division" style.--characters={@figures.sum(it => it.with_commas().size + 2)}>
    if is_confirmed {
      <div class="given"><dt>"You've handed over"</dt><dd>{own.handed_over.with_commas()}</dd></div>
    }
    <div class="given">
      <dt>
        if is_confirmed { "Still asked for" } else { "You hand over" }
      </dt>
      <dd>{own.still_asked.with_commas()}</dd>
    </div>
    <div class="kept"><dt>"You keep"</dt><dd>{own.keep.with_commas()}</dd></div>
  </dl>
  if own.report.held_back is some(held) {
    <p class="held-back">"That includes {held.with_commas()} held back to sow"</p>
  }
  <div class="seeds" aria-hidden="true">
    for i in 0..seeds_pictured { <span class="seed" class.given={i < @colored}></span> }
  </div>
}

// A part that isn't empty always gets a seed, however small it is.
fn seeds_to_color(drawn: Int, keep: Int) -> Int {
  max(drawn * seeds_pictured / (drawn + keep), min(1, drawn))
}

expect seeds_to_color(1, 9_999) == 1 and seeds_to_color(9_999, 1) == 49
expect seeds_to_color(0, 10) == 0 and seeds_to_color(10, 0) == 50
