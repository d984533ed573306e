// Setting a return aside, as when its seed may have crossed, and putting it back. Each names the
// revision of the return that the librarian saw.
import calls { Seen }
import server/backend { Staff }
import server/private_rows { Private }
import ../share/seeds { Reason }
import ./access
import ./state { State }

export mutation set_aside(
  librarian: Staff,
  edit db: State,
  batch_id: Text,
  grower_id: Text,
  revision: Seen<Int>,
  reason: Reason,
) {
  batch = access.open_batch(db, batch_id)
  revision.check_unchanged(
    access.any_return(db, librarian, batch_id, grower_id).revision,
    message: has_changed,
  )
  db.exclusions.put((batch_id, grower_id), Private(grower_id, reason))
  db.batches.put(batch_id, batch.revised())
}

export mutation put_back(
  librarian: Staff,
  edit db: State,
  batch_id: Text,
  grower_id: Text,
  revision: Seen<Int>,
) {
  batch = access.open_batch(db, batch_id)
  revision.check_unchanged(
    access.any_return(db, librarian, batch_id, grower_id).revision,
    message: has_changed,
  )
  if not db.exclusions.has((batch_id, grower_id)) { return }
  db.exclusions.remove((batch_id, grower_id))
  db.batches.put(batch_id, batch.revised())
}

const has_changed = "The grower has just changed this return. Have another look at it."
