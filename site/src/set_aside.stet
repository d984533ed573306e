// The button that sets a return aside or puts it back.
import calls
import widgets/dialog
import ../../src/desk { Line }
import ../../src/exclusions { ReturnState }
import ./layout { Field }

pub view SetAsideButton(batch_id: Text, line: Line) {
  live decision =
    calls.deciding_on(ReturnState { revision: line.revision, why_set_aside: line.why_set_aside })
  var is_asking = false

  if line.why_set_aside is none {
    <button
      class="ghost small"
      aria-label="Set aside {line.name}'s return"
      on.click={@is_asking = true}
    >
      "Set aside"
    </button>
  } else {
    <button
      class="ghost small"
      aria-label="Put back {line.name}'s return"
      on.click={await Server.exclusions.put_back(batch_id, line.grower_id, @decision.seen)}
    >
      "Put back"
    </button>
  }
  if @is_asking {
    <dialog.Dialog
      aria-label="Set this return aside"
      class="in-table"
      on.close={@is_asking = false}
    >
      <h2>"Set aside {line.name}'s seed?"</h2>
      <p>"None of it will go into the blend. They'll see your reason, and keep all their seed."</p>
      <form
        on.submit={
          await Server.exclusions.set_aside(batch_id, line.grower_id, @decision.seen, form)
          @is_asking = false
        }
      >
        <Field
          label="Reason"
          name="reason"
          placeholder="It may have crossed with another variety."
          required
          autocomplete="off"
        />
        <footer>
          <button type="button" on.click={@is_asking = false}>"Cancel"</button>
          <button class="primary">"Set it aside"</button>
        </footer>
      </form>
    </dialog.Dialog>
  }
}
