// A grower's first screen has the seed that they owe, the open batches, and their past ones.
import locale
import ../../share/reading_order { isolated }
import ../../src/batches { Summary }
import ../../src/returns { OwnReturn, Standing }
import ./batch_parts { Progress }
import ./crops { CropMark }
import ./layout { Shell }
import ./own_share { HowToTake }

view HomeScreen() at "/" in Shell {
  live open_batches = await Server.batches.list_open()
  live mine = await Server.returns.mine()
  live due = @mine.filter(is_due)
  live past = @mine.filter(it => not it.batch.status.is_open() and not is_due(it))

  <header>
    <hgroup>
      <h1>"Your seed"</h1>
      <p>
        "Tell the library what you saved. It takes a fair share from each plant, and you keep the rest."
      </p>
    </hgroup>
  </header>
  if not @due.is_empty() {
    <h2>"Time to hand over"</h2>
    <div class="packets due">
      for standing in @due key standing.batch.id {
        <Packet batch={standing.batch} own={standing.own}/>
      }
    </div>
  }
  <h2>"Collecting now"</h2>
  if @open_batches.is_empty() {
    <p class="empty">"The library isn't collecting any seed just now."</p>
  }
  <div class="packets">
    for batch in @open_batches {
      <Packet batch={batch} own={@mine.first_where(it => it.batch.id == batch.id)?.own}/>
    }
  </div>
  if not @past.is_empty() {
    <h2>"Your past returns"</h2>
    <ul class="list past">
      for standing in @past key standing.batch.id {
        own = standing.own else continue
        <PastReturn batch={standing.batch} own={own}/>
      }
    </ul>
  }
}

fn is_due(standing: Standing) -> Bool { standing.own?.step == :hand_over }

// A batch, drawn as a seed packet.
view Packet(batch: Summary, own: OwnReturn?) {
  <article class="card packet" style.border-top-color={crops.color(batch.variety.crop)}>
    <div class="label">
      <CropMark crop={batch.variety.crop}/>
      <div>
        <h3><a href="/batches/{batch.id}">{isolated(batch.variety.name)}</a></h3>
        <p class="muted">
          "{isolated(batch.variety.crop)} · {batch.totals.growers.with_noun("grower", "growers")}"
        </p>
      </div>
    </div>
    if batch.status.is_open() {
      <Progress batch={batch}/>
    } else {
      <p class="written">{isolated(batch.instructions)}</p>
    }
    <p class="part">
      if own?.why_set_aside is not none {
        <span class="warning">"Your return has been set aside. See why →"</span>
      } else if own is some(saved) and saved.is_top_up {
        "Some seed didn't arrive. You've handed over " <b>{saved.handed_over.with_commas()}</b> ". "
        "Hand over "
        <b>{saved.still_asked.with_commas()}</b>
        " more and keep "
        <b>{saved.keep.with_commas()}</b> "."
      } else if own is some(saved) {
        if batch.status.is_open() { "So far, you'd hand over " } else { "Hand over " }
        <b>{saved.still_asked.with_commas()}</b> " and keep " <b>{saved.keep.with_commas()}</b> "."
      } else {
        <span class="invitation">"Grew this? Report your seed →"</span>
      }
    </p>
    if own is some(saved) { <HowToTake own={saved}/> }
  </article>
}

view PastReturn(batch: Summary, own: OwnReturn) {
  <li>
    <CropMark crop={batch.variety.crop}/>
    <div>
      <a href="/batches/{batch.id}">{isolated(batch.variety.name)}</a>
      <small>"{isolated(batch.variety.crop)} · {locale.moment_date(batch.dated)}"</small>
    </div>
    <span class="outcome">
      "You gave {own.handed_over.with_commas()} and kept {own.keep.with_commas()}."
    </span>
  </li>
}
