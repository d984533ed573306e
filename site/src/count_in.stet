// Ticking a grower's seed off, or counting what came of it.
import calls { Seen }
import widgets/dialog
import ../../share/jar { Tally }
import ../../share/reading_order { isolated }
import ../../share/seeds { SeedsCame, seeds_text }
import ../../src/desk { Line }
import ../../src/handover
import ./layout { Field }

pub view Received(batch_id: Text, round: Seen<Int>, line: Line, tally: Tally, on.count) {
  // The box shows the value that's being saved until the server replies.
  live pending = Server.handover.count_in.pending
    .last_where(
      call => call.args.batch_id == batch_id
        and call.args.grower_id == line.grower_id
        and call.args.round.value == round.value
    )
    .map(call => call.args.came == tally.asked)

  <div class="received">
    <input
      type="checkbox"
      aria-label="Received from {line.distinct_name}"
      checked={@pending else (tally.came == tally.asked)}
      on.change={Server.handover.count_in(
        batch_id,
        line.grower_id,
        round,
        if checked { tally.asked } else { none },
      )}
    />
    <button
      class="ghost small"
      aria-label="Count {line.distinct_name}'s seed"
      on.click={on.count()}
    >
      "Count"
    </button>
  </div>
}

pub view CountDialog(batch_id: Text, round: Seen<Int>, line: Line, tally: Tally, on.close) {
  fn record(came: SeedsCame?) {
    await Server.handover.count_in(batch_id, line.grower_id, round, came)
    await on.close()
  }

  // A blank field is refused, and doesn't clear the count.
  fn save(came: SeedsCame) { await record(came) }

  <dialog.Dialog aria-label="Count this grower's seed" on.close={on.close()}>
    <hgroup>
      <h2>"How much of {isolated(line.name)}'s seed came?"</h2>
      <p class="written">{isolated(line.email)}</p>
    </hgroup>
    <p class="asked">
      if round.value == 0 {
        "They were asked for {seeds_text(tally.asked)}. "
      } else if tally.asked == 0 {
        "The latest top-up asks nothing of them, so what they've handed over is final. "
      } else {
        "The latest top-up asked them for {tally.asked.with_noun("more seed", "more seeds")}. Count only those. "
      }
      if tally.came is some(came) { "It's recorded that {came.with_commas()} came." }
    </p>
    <p>"If you count fewer, the rest won't be awaited. Enter 0 if none are coming."</p>
    <form on.submit={await save(form)}>
      <Field label="Seeds that came" name="came" inputmode="numeric" required autocomplete="off"/>
      <footer>
        if tally.came is not none {
          <button type="button" class="ghost" on.click={await record(none)}>
            "Clear the count"
          </button>
        }
        <button type="button" on.click={on.close()}>"Cancel"</button>
        <button class="primary">"Save the count"</button>
      </footer>
    </form>
  </dialog.Dialog>
}
