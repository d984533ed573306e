// One batch as a librarian sees it, with every return and the blend that they make.
import calls
import icons { Icon }
import widgets/dialog
import ../../share/blend { Blend }
import ../../share/seeds { plants_text, seeds_text }
import ../../src/batches
import ../../src/desk { Sheet }
import ./batch_forms { PlanDialog }
import ./batch_parts { BatchHeader }
import ./blend_chart { BlendChart }
import ./layout { Shell }
import ./lines { portions_of }
import ./returns_table { ReturnsTable }
import ./review_panel { ReviewPanel }

view BlendScreen(id: Text) at "/desk/{id}" in Shell {
  live sheet = await Server.desk.sheet(id)
  live counted = @sheet.lines.filter(line => line.state.why_set_aside is none)
  var is_planning = false

  <BatchHeader batch={@sheet.batch}>
    if @sheet.batch.status.is_open() {
      <div class="row">
        <button class="ghost" on.click={@is_planning = true}>
          <Icon name={icons.sliders_horizontal}/>"Edit batch"
        </button>
        <CallOffButton sheet={@sheet}/>
      </div>
    }
  </BatchHeader>
  <ReviewPanel sheet={@sheet}/>
  if @sheet.blend.seeds_drawn() > 0 {
    if @sheet.batch.status.is_open() { <LopsidedWarning blend={@sheet.blend}/> }
    <Figures blend={@sheet.blend} surplus={@sheet.lines.sum(line => portions_of(line).kept())}/>
    <BlendChart lines={@counted}/>
  }
  <section>
    <h2>"Returns"</h2>
    <ReturnsTable sheet={@sheet}/>
  </section>
  if @is_planning {
    <PlanDialog sheet={@sheet} on.close={@is_planning = false}/>
  }
}

view CallOffButton(sheet: Sheet) {
  live decision = calls.deciding_on(sheet.revision)

  action call_off() {
    skip if running

    detail = "It closes for good, and the growers keep all their seed. You can then open a new batch of this variety."
    if await dialog.confirm(
      "Call off this batch?",
      detail: detail,
      accept: "Call it off",
      is_destructive: true,
    ) {
      await Server.batches.call_off(sheet.batch.id, @decision.seen)
    }
  }

  <button class="ghost" on.click={call_off()}><Icon name={icons.ban}/>"Call off"</button>
}

view Figures(blend: Blend, surplus: Int) {
  <dl class="stats">
    <div>
      <dt>"Seeds in the blend"</dt>
      <dd>{blend.seeds_drawn().with_commas()}</dd>
      <dd class.warning={blend.missing_seeds() > 0}>
        "of {blend.target.seeds.with_commas()} needed"
      </dd>
    </div>
    <div>
      <dt>"Parent plants"</dt>
      <dd>{blend.parent_plants().with_commas()}</dd>
      <dd class.warning={blend.missing_plants() > 0}>
        "of {blend.target.fewest_plants.with_commas()} needed"
      </dd>
    </div>
    <div>
      <dt>"As varied as"</dt>
      <dd>{plants_text(blend.effective_plants())}</dd>
      <dd>"that all count equally"</dd>
    </div>
    <div>
      <dt>"Surplus"</dt>
      <dd>{surplus.with_commas()}</dd>
      <dd>"for the growers to keep"</dd>
    </div>
  </dl>
}

view LopsidedWarning(blend: Blend) {
  if blend.is_lopsided() {
    <p class="alert warning lopsided">
      "This blend is lopsided. Some returns are so short that a few plants supply much of it, and it's only as varied as {plants_text(blend.effective_plants())}. "
      "In a batch of {seeds_text(blend.largest_even_size())}, every plant would count equally."
    </p>
  }
}
