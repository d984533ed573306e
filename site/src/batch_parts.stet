// The pieces that describe a batch, on growers' screens and librarians' alike.
import ../../share/reading_order { isolated }
import ../../share/seeds { plants_text, seeds_text }
import ../../share/status { Status }
import ../../src/batches { Summary }
import ./crops { CropMark }

// `children` are the screen's buttons.
pub view BatchHeader(batch: Summary, children: view()) {
  <title>"{isolated(batch.variety.name)} · Seed Pool"</title>
  <header>
    <div class="batch-title">
      <CropMark crop={batch.variety.crop}/>
      <hgroup>
        <h1>{isolated(batch.variety.name)}</h1>
        <p>
          "{isolated(batch.variety.crop)} · {seeds_text(batch.target.seeds)} from at least {plants_text(batch.target.fewest_plants)}"
        </p>
      </hgroup>
    </div>
    children()
  </header>
}

pub view StatusBadge(status: Status) { <span class="badge {status.tone}">{status.label}</span> }

// How close the returns have come to the batch's target.
pub view Progress(batch: Summary) {
  <div class="gauges">
    <Gauge
      label="Parent plants"
      count={batch.totals.parent_plants}
      goal={batch.target.fewest_plants}
    />
    <Gauge
      label={if batch.status.is_open() { "Seeds offered" } else { "Seeds saved" }}
      count={batch.totals.seeds}
      goal={batch.target.seeds}
    />
  </div>
}

view Gauge(label: Str, count: Int, goal: Int) {
  <div class="gauge" class.met={count >= goal}>
    <span class="muted">{label}</span>
    <span class="figure"><b>{count.with_commas()}</b>" of {goal.with_commas()} needed"</span>
    <div class="track"><div class="fill" style.width="{min(100, count * 100 / goal)}%"></div></div>
  </div>
}
