// The tests behind `State.rules`. Each is given the saved data as it was before a change and as it
// is after, and looks only at the rows that changed.
import server/saved_state { Tx }
import ./roles { Role }
import ./state { State }

// ## Who may change what

fn is_librarian(tx: Tx) -> Bool { tx.role >= Role.librarian.rank() }

pub fn names_are_own(before: State, after: State, tx: Tx) -> Bool {
  after.names.all_changes(before.names, (id, _, _) => id == tx.user_id or is_librarian(tx))
}

pub fn librarians_run_batches(before: State, after: State, tx: Tx) -> Bool {
  after.batches.all_changes(before.batches, (_, _, _) => is_librarian(tx))
}

pub fn growers_own_returns(before: State, after: State, tx: Tx) -> Bool {
  after.returns.all_changes(before.returns, (key, _, _) => key.1 == tx.user_id)
}

// ## Varieties

pub fn varieties_are_fixed(before: State, after: State) -> Bool {
  after.batches.all_changes(before.batches, (_, earlier, later) => {
    earlier is none or later?.variety == earlier?.variety
  })
}

pub fn returns_have_batches(before: State, after: State) -> Bool {
  after.returns.all_changes(before.returns, (key, _, _) => after.batches.has(key.0))
}
