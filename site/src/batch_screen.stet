// One batch as a grower sees it, where they report their seed and find their share.
import ../../share/reading_order { isolated }
import ../../src/batches { Summary }
import ../../src/returns
import ./batch_parts { BatchHeader, Progress }
import ./layout { Shell }
import ./own_share { OwnShare }
import ./return_forms { NewReturnForm }

view BatchScreen(id: Text) at "/batches/{id}" in Shell {
  live standing = await Server.returns.standing(id)
  live batch = @standing.batch

  <BatchHeader batch={@batch}></BatchHeader>
  <div class="columns top">
    <div class="card stack wide">
      if @standing.own is some(own) {
        <OwnShare batch={@batch} own={own}/>
      } else if @batch.status.is_open() {
        <NewReturnForm batch={@batch}/>
      } else {
        <p class="empty">"This batch has closed, so it isn't taking any more returns."</p>
      }
    </div>
    if @batch.status is not :called_off { <AboutBatch batch={@batch}/> }
  </div>
}

view AboutBatch(batch: Summary) {
  <aside class="card stack">
    <h2>"The library's batch"</h2>
    <Progress batch={batch}/>
    <p class="muted">
      "{batch.totals.growers.with_noun("grower has", "growers have")} seed in it. "
      "Each plant gives about the same number of seeds, so that the variety keeps its range. "
      "If someone is short, the others make it up."
    </p>
    if not batch.instructions.is_blank() {
      <h3>"Handing over"</h3>
      <p class="written">{isolated(batch.instructions)}</p>
    }
  </aside>
}
