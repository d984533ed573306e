// Who may see what. Queries and mutations get their rows from these functions, and don't test the
// user themselves. An export that takes `Staff` is only for librarians.
import calls
import server/backend { Staff, User }
import server/members { Member, Members }
import server/private_rows { Private }
import ../share/seeds { HeldBack }
import ./roles { Role }
import ./state { Batch, Return, Review, State }

// Everyone who is signed in may see which batches are open.
pub fn open_batches(db: State) -> List<(Text, Batch)> {
  db.batches.all_by(it => it.open_variety).to_list()
}

pub fn all_batches(db: State, _librarian: Staff) -> List<(Text, Batch)> {
  db.batches.all().reversed().to_list()
}

pub fn batch(db: State, id: Str) -> Batch {
  db.batches.get(id) else fail calls.not_found("There's no such batch.")
}

// Returns the batch if it and its returns can still be changed.
pub fn open_batch(db: State, id: Str) -> Batch {
  found = batch(db, id)
  match found.stage {
    :collecting | :in_review(_) => found
    :confirmed(_, _) => fail calls.invalid(has_been_confirmed)
    :called_off(_) => fail calls.invalid(has_been_called_off)
  }
}

pub const has_been_confirmed = "This batch has been confirmed, so it can't be changed."
pub const has_been_called_off = "This batch has been called off, so it can't be changed."

// One librarian's review doesn't let another confirm.
pub fn own_review(librarian_id: Str, reviewed: Batch) -> Review? {
  if reviewed.stage is :in_review(review) and review.librarian_id == librarian_id {
    review
  } else {
    none
  }
}

pub fn own_return(db: State, user: User, batch_id: Str) -> Return? {
  db.returns.get((batch_id, user.id))
}

pub fn own_held_back(db: State, user: User, batch_id: Str) -> HeldBack {
  db.held_back_by(batch_id, user.id)
}

// The ids of the batches that this grower has a return for.
pub fn own_batch_ids(db: State, user: User) -> List<Text> {
  db.returns.all_with_key(it => it.grower, user.id).keys().map(key => key.0)
}

pub fn any_return(db: State, _librarian: Staff, batch_id: Str, grower_id: Str) -> Return {
  db.returns.get((batch_id, grower_id)) else fail calls.not_found("That return has been withdrawn.")
}

// Every return for a batch, with its grower's id.
pub fn all_returns(db: State, _librarian: Staff, batch_id: Str) -> List<(Text, Return)> {
  db.returns.all().under(batch_id).map(row => (row.key().1, row.value()))
}

// Only a librarian may know a grower's email address, or whether they're disabled.
pub fn account_of(accounts: Members, _librarian: Staff, grower_id: Str) -> Member {
  accounts.get(grower_id) else panic("only an account that was never used can be removed")
}

pub fn disabled_among(accounts: Members, librarian: Staff, grower_ids: [Text]) -> Set<Text> {
  claim every id in grower_ids { result.has(id) == (accounts.get(id)?.disabled == true) }

  Set.of(grower_ids.filter(id => account_of(accounts, librarian, id).disabled))
}

pub fn why_set_aside(db: State, reader: User, key: (Text, Text)) -> Text? {
  read_private(reader, try db.exclusions.get(key))
}

// What's written on a return is only for its grower and the librarians. Only signing in makes a
// User, so no caller can read as someone else.
pub fn read_private<T: Copy + Owned>(reader: User, stored: Private<T>) -> T {
  claim succeeds == (stored.owner == reader.id or reader.role >= Role.librarian.rank())

  owner = if reader.role >= Role.librarian.rank() { stored.owner[..] } else { reader.id[..] }
  copy (stored.read(private_rows.read_as(owner)) else fail calls.not_found())
}
