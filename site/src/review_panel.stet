// Says where a blend stands, and offers the librarian their next step.
import calls { Seen }
import locale
import widgets/dialog
import ../../share/reading_order { isolated }
import ../../share/seeds { plants_text, seeds_text }
import ../../src/desk { Sheet }
import ../../src/reviews
import ./panel_words { Words }
import ./short_jar { ShortJar, seeds_and_plants }

pub view ReviewPanel(sheet: Sheet) {
  live status = sheet.batch.status

  <div class="card next-step" class.changed={@status is :changed}>
    match @status {
      :collecting => <Waiting sheet={sheet}/>
      :ready => {
        <Words title="Ready to review">
          "There's enough seed, from enough plants. Growers can still report until you confirm."
        </Words>
        <ReviewButton sheet={sheet} label="Review the blend"/>
      }
      :in_review if sheet.is_own_review => {
        <Words title="You're reviewing this blend">
          "Check the returns and notes below. If any of them changes, you'll be asked to review again."
        </Words>
        <ConfirmButton sheet={sheet} key={sheet.revision}/>
      }
      :in_review => {
        <Words title="{isolated(sheet.reviewer)} is reviewing this blend">
          "To confirm it yourself, take over the review."
        </Words>
        <ReviewButton sheet={sheet} label="Take over the review"/>
      }
      :changed => {
        <Words title="This blend changed during its review">
          <ul class="changes">
            for i, sentence in sheet.changes key i { <li>{sentence}</li> }
          </ul>
        </Words>
        if sheet.blend.meets_target() {
          <ReviewButton sheet={sheet} label="Review it again"/>
        } else {
          <Waiting sheet={sheet}/>
        }
      }
      :awaiting_seed => <AwaitingSeed sheet={sheet}/>
      :short => if sheet.top_up is some(top_up) {
        <ShortJar sheet={sheet} top_up={top_up}/>
      }
      :complete => <JarLabel sheet={sheet}/>
      :called_off => <Words title="Called off">
        "Nothing was blended, and the growers keep all their seed."
      </Words>
    }
  </div>
}

view Waiting(sheet: Sheet) {
  live plants = sheet.blend.missing_plants()
  live seeds = sheet.blend.missing_seeds()

  <Words title="Waiting for more returns">
    if @plants > 0 {
      "It needs {@plants.with_noun("more parent plant", "more parent plants")}. "
    }
    if @seeds > 0 { "It's {seeds_text(@seeds)} short of its size. " }
    if @plants == 0 { "To blend it now, edit the batch and make it smaller." }
  </Words>
}

view AwaitingSeed(sheet: Sheet) {
  live received = sheet.lines.sum(line => line.tally?.handed_over() else 0)
  live awaited = sheet.lines.filter(line => line.tally is some(tally) and tally.awaited() > 0)

  <Words title="Confirmed by {isolated(sheet.reviewer)}">
    "{@received.with_commas()} of {seeds_text(sheet.batch.target.seeds)} have come in. "
    "Still to come: {locale.list(@awaited.map(line => line.distinct_name))}."
  </Words>
}

// Nobody is awaited by now, so the sheet's blend is just what came in.
view JarLabel(sheet: Sheet) {
  live batch = sheet.batch
  live blend = sheet.blend
  live has_come_short = sheet.lines.any(line => line.tally?.has_come_short() == true)

  if @blend.seeds_drawn() == 0 {
    <Words title="No seed came in">"There's no jar to label."</Words>
  } else {
    <Words
      title={if @blend.missing_seeds() > 0 { "Finished as it is" } else { "All the seed is in" }}
    >
      "Mix it well, and label the jar: "
      <b>
        "{isolated(@batch.variety.crop)}, {isolated(@batch.variety.name)} · {seeds_and_plants(@blend)} · "
        if @has_come_short or @blend.is_lopsided() {
          "as varied as {plants_text(@blend.effective_plants())} · "
        }
        "{@batch.totals.growers.with_noun("grower", "growers")} · {locale.moment_date(@batch.dated)}"
      </b>
    </Words>
  }
}

view ReviewButton(sheet: Sheet, label: Str) {
  action start() {
    skip if running

    // allow(unchecked-edit): Returns keep coming in until a review starts, which decides nothing.
    await Server.reviews.start(sheet.batch.id, Seen.of(sheet.revision))
  }

  <button class="primary" on.click={start()}>{label}</button>
}

view ConfirmButton(sheet: Sheet) {
  live decision = calls.deciding_on(sheet.revision)

  action confirm() {
    skip if running

    if await dialog.confirm(
      "Confirm {isolated(sheet.batch.variety.name)}?",
      detail: what_confirming_does(sheet),
      accept: "Confirm it",
    ) {
      await Server.reviews.confirm(sheet.batch.id, @decision.seen)
    }
  }

  <button class="primary" on.click={confirm()}>"Confirm the blend"</button>
}

fn what_confirming_does(sheet: Sheet) -> Text {
  blend = sheet.blend
  var words: Text =
    "It takes {seeds_text(blend.seeds_drawn())} from {plants_text(blend.parent_plants())}. "
  if blend.is_lopsided() {
    words.add("It's lopsided, and only as varied as {plants_text(blend.effective_plants())}. ")
  }

  unmailed = sheet.lines.filter(line => line.original_share > 0 and line.state.is_disabled)
  if unmailed.is_empty() {
    words.add("Each grower")
  } else {
    accounts = if unmailed.size == 1 { "account is" } else { "accounts are" }
    names = locale.list(unmailed.map(line => line.distinct_name))
    words.add("{names} won't be mailed, since their {accounts} disabled. Each other grower")
  }

  "{words} is mailed their share, and nothing can be changed afterward."
}
