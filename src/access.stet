// Who may see what. Queries and mutations get their rows from these functions, and don't test the
// user themselves. An export that takes `Staff` is only for librarians.
import ./state { Batch, State }

// Everyone who is signed in may see which batches are open.
pub fn open_batches(db: State) -> List<(Text, Batch)> {
  db.batches.all_by(it => it.open_variety).to_list()
}
