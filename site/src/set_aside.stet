// Setting a return aside, and putting it back.
import calls
import widgets/dialog
import ../../share/reading_order { isolated }
import ../../share/seeds { plants_text, seeds_text }
import ../../src/desk { Line }
import ../../src/exclusions
import ./layout { Field }

pub view SetAsideButton(batch_id: Text, line: Line, on.set_aside) {
  live decision = calls.deciding_on(line.state)

  if line.state.why_set_aside is none {
    <button
      class="ghost small"
      aria-label="Set aside {line.distinct_name}'s return"
      on.click={on.set_aside()}
    >
      "Set aside"
    </button>
  } else {
    <button
      class="ghost small"
      aria-label="Put back {line.distinct_name}'s return"
      on.click={await Server.exclusions.put_back(batch_id, line.grower_id, @decision.seen)}
    >
      "Put back"
    </button>
  }
}

// This shows all that the decision rests on, since it may outlast the return's row in the table.
pub view SetAsideDialog(batch_id: Text, line: Line, on.close) {
  live decision = calls.deciding_on(line.state)

  <dialog.Dialog aria-label="Set this return aside" on.close={on.close()}>
    <hgroup>
      <h2>"Set aside {isolated(line.name)}'s seed?"</h2>
      <p class="written">{isolated(line.email)}</p>
    </hgroup>
    <p>"They saved {seeds_text(line.harvest.seeds)} from {plants_text(line.harvest.plants)}."</p>
    if not line.note.is_blank() {
      <p class="written muted">"Their note: {isolated(line.note)}"</p>
    }
    if line.state.is_disabled { <p class="warning">"Their account is disabled."</p> }
    if line.state.why_set_aside is some(reason) {
      <p class="written warning">"It's already set aside: {isolated(reason)}"</p>
    }
    <p>"None of it will go into the blend. They'll see your reason, and keep all their seed."</p>
    <form
      on.submit={
        await Server.exclusions.set_aside(batch_id, line.grower_id, @decision.seen, form)
        on.close()
      }
    >
      <Field
        label="Reason"
        name="reason"
        placeholder="It may have crossed with another variety."
        required
        autocomplete="off"
      />
      <footer>
        <button type="button" on.click={on.close()}>"Cancel"</button>
        <button class="primary">"Set it aside"</button>
      </footer>
    </form>
  </dialog.Dialog>
}
