// What a librarian can do about a jar that's short.
import calls
import widgets/dialog
import ../../share/blend { Blend }
import ../../share/jar { Jar, Shortfall }
import ../../share/seeds { plants_text, seeds_text }
import ../../src/desk { Sheet }
import ../../src/short_jars
import ./panel_words { Words }

pub view ShortJar(sheet: Sheet, top_up: Jar) {
  live decision = calls.deciding_on(Shortfall(top_up))

  action finish() {
    skip if running

    if await dialog.confirm(
      "Finish {sheet.batch.variety.name} as it is?",
      detail: "The jar has {seeds_and_plants(sheet.blend)}. Nobody is mailed, and changing a tick or a count undoes this.",
      accept: "Finish it",
    ) {
      await Server.short_jars.finish(sheet.batch.id, @decision.seen)
    }
  }

  <Words title="The jar is short">
    "{sheet.blend.seeds_drawn().with_commas()} of {seeds_text(sheet.batch.target.seeds)} have come in, from {plants_text(sheet.blend.parent_plants())}."
  </Words>
  <button on.click={finish()}>"Finish as it is"</button>
}

pub fn seeds_and_plants(contents: Blend) -> Text {
  words: Text = "{seeds_text(contents.seeds_drawn())} from {plants_text(contents.parent_plants())}"
  if contents.missing_plants() == 0 { return words }
  "{words} ({contents.target.fewest_plants.with_commas()} wanted)"
}
