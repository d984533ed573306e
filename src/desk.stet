// What librarians see.
import server/backend { Staff }
import ./access
import ./batches { Summary }
import ./state { State }

// Every batch, with the newest first.
export query list(librarian: Staff, db: State) -> List<Summary> {
  access.all_batches(db, librarian)
    .map(((id, batch)) => batches.summary(id, batch, db.draft_blend(id, batch.target)))
}
