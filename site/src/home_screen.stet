// The first screen has the batches that the library is collecting for, and this grower's part in
// each.
import ../../src/batches { Summary }
import ../../src/returns { OwnReturn }
import ./batch_parts { Progress }
import ./crops { CropMark }
import ./layout { Shell }

view HomeScreen() at "/" in Shell {
  live open_batches = await Server.batches.list_open()
  live mine = await Server.returns.mine()

  <header>
    <hgroup>
      <h1>"Your seed"</h1>
      <p>
        "Tell the library what you saved. It takes a fair share from each plant, and you keep the rest."
      </p>
    </hgroup>
  </header>
  <h2>"Collecting now"</h2>
  if @open_batches.is_empty() {
    <p class="empty">"The library isn't collecting any seed just now."</p>
  }
  <div class="packets">
    for batch in @open_batches {
      <Packet batch={batch} own={@mine.first_where(it => it.batch.id == batch.id)?.own}/>
    }
  </div>
}

// A batch, drawn as a seed packet.
view Packet(batch: Summary, own: OwnReturn?) {
  <article class="card packet" style.border-top-color={crops.color(batch.variety.crop)}>
    <div class="label">
      <CropMark crop={batch.variety.crop}/>
      <div>
        <h3><a href="/batches/{batch.id}">{batch.variety.name}</a></h3>
        <p class="muted">
          "{batch.variety.crop} · {batch.totals.growers.with_noun("grower", "growers")}"
        </p>
      </div>
    </div>
    <Progress batch={batch}/>
    <p class="part">
      if own is some(saved) {
        "So far, you'd hand over "
        <b>{saved.hand_over.with_commas()}</b>
        " and keep "
        <b>{saved.keep.with_commas()}</b> "."
      } else {
        <span class="invitation">"Grew this? Report your seed →"</span>
      }
    </p>
  </article>
}
