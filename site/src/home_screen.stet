// The first screen has the batches that the library is collecting for.
import ../../src/batches
import ./layout { Shell }

view HomeScreen() at "/" in Shell {
  live open_batches = await Server.batches.list_open()

  <h1>"Your seed"</h1>
  if @open_batches.is_empty() {
    <p class="empty">"The library isn't collecting any seed just now."</p>
  }
  for batch in @open_batches {
    <article class="card packet"><h3>{batch.variety.name}</h3><p>{batch.variety.crop}</p></article>
  }
}
