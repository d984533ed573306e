// The forms that report a return and change one.
import editing { Draft }
import ../../share/reading_order { isolated }
import ../../src/batches { Summary }
import ../../src/returns { Report }
import ./layout { Field }

pub view NewReturnForm(batch: Summary) {
  var draft = Draft<Report>.blank()

  <hgroup>
    <h2>"Report your seed"</h2>
    <p>
      "Count only {isolated(batch.variety.name)}. Keep it at home until the blend is confirmed."
    </p>
    <p>"If you can, keep each plant's seed apart."</p>
  </hgroup>
  <form edits={edit @draft} key={batch.id} on.submit={await Server.returns.report(batch.id, form)}>
    <ReportFields report={edit @draft}/>
    <footer><button class="primary">"Report my seed"</button></footer>
  </form>
}

// What a grower set out to change. It stays the same if the blend is confirmed as they type.
pub type Editing = whole_return | held_back

pub view ReturnEditor(batch: Summary, report: Report, part: Editing, on.close) {
  var draft = Draft.of(report)

  match part {
    :whole_return => <h2>"Change your return"</h2>
    :held_back => <hgroup>
      <h2>"Change what you hold back"</h2>
      <p>"You can hold back any of what you keep. It won't change what you've been asked for."</p>
    </hgroup>
  }
  <form
    edits={edit @draft}
    key={batch.id}
    on.submit={
      await Server.returns.change(batch.id, form)
      on.close()
    }
  >
    match part {
      :whole_return => <ReportFields report={edit @draft}/>
      :held_back => <HeldBackField report={edit @draft}/>
    }
    <footer>
      <button type="button" on.click={on.close()}>"Cancel"</button>
      <button class="primary">"Save"</button>
    </footer>
  </form>
}

view ReportFields(edit report: Draft<Report>) {
  <div class="pair">
    <Field label="Seeds saved" inputmode="numeric" required value={edit @report.harvest.seeds}/>
    <Field
      label="Plants they came from"
      inputmode="numeric"
      required
      value={edit @report.harvest.plants}
    />
  </div>
  <HeldBackField report={edit @report}/>
  <div>
    <label>
      "Note for the librarian"
      <textarea
        placeholder="Optional. How did they grow? Could they have crossed with anything?"
        value={edit @report.note}
      ></textarea>
    </label>
  </div>
}

view HeldBackField(edit report: Draft<Report>) {
  <Field
    label="Seeds to hold back"
    inputmode="numeric"
    placeholder="Optional. How many will you sow?"
    value={edit @report.held_back}
  />
}
