// What a librarian can do about a jar that's short.
import calls
import locale
import widgets/dialog
import ../../share/blend { Blend }
import ../../share/jar { Jar, Shortfall }
import ../../share/reading_order { isolated }
import ../../share/seeds { plants_text, seeds_text }
import ../../src/desk { Sheet }
import ../../src/short_jars
import ./panel_words { Words }

pub view ShortJar(sheet: Sheet, top_up: Jar) {
  live decision = calls.deciding_on(Shortfall(top_up))
  live would_be = top_up.contents()

  action confirm_top_up() {
    skip if running

    if await dialog.confirm(
      "Top up {isolated(sheet.batch.variety.name)}?",
      detail: what_topping_up_does(@would_be),
      accept: "Top it up",
    ) {
      await Server.short_jars.top_up(sheet.batch.id, @decision.seen)
    }
  }

  action finish() {
    skip if running

    if await dialog.confirm(
      "Finish {isolated(sheet.batch.variety.name)} as it is?",
      detail: "The jar has {seeds_and_plants(sheet.blend)}. Nobody is mailed, and changing a tick or a count undoes this.",
      accept: "Finish it",
    ) {
      await Server.short_jars.finish(sheet.batch.id, @decision.seen)
    }
  }

  <Words title="The jar is short">
    "{sheet.blend.seeds_drawn().with_commas()} of {seeds_text(sheet.batch.target.seeds)} have come in, from {plants_text(sheet.blend.parent_plants())}. "
    <span class="asks">{who_would_be_asked(sheet, top_up)}</span>
    if @would_be.what_it_lacks() is some(lacking) {
      <p class="lacking warning">"It can't be topped up, since {lacking} would be lacking."</p>
    }
  </Words>
  <div class="row">
    <button on.click={finish()}>"Finish as it is"</button>
    if @would_be.meets_target() {
      <button class="primary" on.click={confirm_top_up()}>"Top up the jar"</button>
    }
  </div>
}

fn who_would_be_asked(sheet: Sheet, top_up: Jar) -> Text {
  names = Map.of(sheet.lines, line => (line.grower_id, line.distinct_name))
  asks = top_up.parts.filter(part => part.tally.asked > 0).map(part => {
    name = names.get(part.share.grower_id) else panic("a closed batch keeps its returns")
    Text("{name} for {part.tally.asked.with_commas()} more")
  })

  if asks.is_empty() {
    "Nobody can be asked for more."
  } else {
    "A top-up would ask {locale.list(asks)}."
  }
}

fn what_topping_up_does(would_be: Blend) -> Text {
  "The jar would have {seeds_and_plants(would_be)}, and be as varied as {plants_text(would_be.effective_plants())}. Only those who are asked are mailed. All the earlier ticks and counts become final."
}

pub fn seeds_and_plants(contents: Blend) -> Text {
  words: Text = "{seeds_text(contents.seeds_drawn())} from {plants_text(contents.parent_plants())}"
  if contents.missing_plants() == 0 { return words }
  "{words} ({contents.target.fewest_plants.with_commas()} wanted)"
}
