// The librarian's forms for a batch.
import editing { Draft }
import router
import widgets/combobox
import widgets/dialog
import ../../share/seeds { plants_text, seeds_text }
import ../../src/batches { NewBatch, Plan }
import ../../src/desk { Sheet }
import ./crops
import ./layout { Field }

pub view NewBatchDialog(on.close) {
  var draft = Draft<NewBatch>.blank()
  live crop = @draft.variety.crop.text()

  <dialog.Dialog aria-label="New batch" on.close={on.close()}>
    <h2>"New batch"</h2>
    <form
      edits={edit @draft}
      key={1}
      on.submit={
        id = await Server.batches.open(form)
        router.push("/desk/{id}")
      }
    >
      <div class="pair">
        <Field
          label="Variety's name"
          value={edit @draft.variety.name}
          placeholder="Black Krim"
          required
          autocomplete="off"
        />
        <div class="stack crop-field">
          <label for="crop">"Kind of crop"</label>
          <combobox.Combobox
            id="crop"
            form-part={edit @draft.variety.crop}
            placeholder="Tomato"
            required
            text={@crop}
            options={crops.names_like(@crop)}
            no_options=""
            on.input={editing.enter(edit @draft.variety.crop, value)}
            on.pick={editing.enter(edit @draft.variety.crop, value)}
          >
            view row(name) { {name} }
          </combobox.Combobox>
        </div>
      </div>
      <PlanFields plan={edit @draft.plan}>
        if crops.named(@crop) is some(known) {
          "For {known.name.lower_ascii()}, {known.usual_plants} plants is a common rule of thumb."
        } else {
          "Crops that cross-pollinate need more parent plants than those that pollinate themselves."
        }
      </PlanFields>
      <footer>
        <button type="button" on.click={on.close()}>"Cancel"</button>
        <button class="primary">"Open it"</button>
      </footer>
    </form>
  </dialog.Dialog>
}

pub view PlanDialog(sheet: Sheet, on.close) {
  var draft = Draft.of(Plan { target: sheet.batch.target, instructions: sheet.batch.instructions })
  live blend = sheet.blend

  <dialog.Dialog aria-label="Edit this batch" on.close={on.close()}>
    <h2>"Edit this batch"</h2>
    <form
      edits={edit @draft}
      key={sheet.batch.id}
      on.submit={
        await Server.batches.change_plan(sheet.batch.id, form)
        on.close()
      }
    >
      <PlanFields plan={edit @draft}>
        if @blend.seeds_offered() > 0 {
          "Growers have saved {seeds_text(@blend.seeds_offered())} from {plants_text(@blend.plants_offered())}. "
          "Every plant counts equally in a batch of up to {@blend.largest_even_size().with_commas()}."
        }
        if @blend.seeds_offered() < @blend.seeds_saved() { " Seed that's held back isn't counted." }
      </PlanFields>
      <footer>
        <button type="button" on.click={on.close()}>"Cancel"</button>
        <button class="primary">"Save"</button>
      </footer>
    </form>
  </dialog.Dialog>
}

// `children` is advice on choosing the target.
view PlanFields(edit plan: Draft<Plan>, children: view()) {
  <div class="pair">
    <Field
      label="Batch size, in seeds"
      inputmode="numeric"
      required
      value={edit @plan.target.seeds}
    />
    <Field
      label="Fewest parent plants"
      inputmode="numeric"
      required
      value={edit @plan.target.fewest_plants}
    />
  </div>
  <p class="muted advice" role="status">children()</p>
  <div>
    <label>
      "How to hand seed over"
      <textarea
        placeholder="Optional. Where, when and in what."
        value={edit @plan.instructions}
      ></textarea>
    </label>
  </div>
}
