// Proves that a grower learns nobody's name from a query about seed. Nothing calls this code.
import calls { CallError }
import error
import server/backend { User }
import ./batches { Summary }
import ./returns { Standing }
import ./state { State, UserName }

// Each query about seed that a grower may make. Add a case for a new one.
pub type Query = open_batches | standing(batch_id: Text) | mine

type Reply =
  | open_batches(List<Summary>)
  | standing(Standing)
  | mine(List<Standing>)
  | refused(CallError)
  | failed(error.Error)

// Changing a name makes no difference to the reply, even if that's a refusal.
pub fn names_are_hidden(
  edit db: State,
  user: User,
  query: Query,
  other_id: Str,
  other_name: UserName,
) -> ProofOnly<Bool> fails nothing {
  claim result

  before = reply_to(db, user, query)
  db.names.put(other_id, other_name)
  after = reply_to(db, user, query)
  proof_only(identical(before, after))
}

fn reply_to(db: State, user: User, query: Query) -> Reply {
  answer(db, user, query) catch failure {
    match failure {
      CallError(refusal) => :refused(refusal)
      error.Error(problem) => :failed(problem)
    }
  }
}

fn answer(db: State, user: User, query: Query) -> Reply {
  match query {
    :open_batches => :open_batches(batches.list_open(user, db))
    :standing(batch_id) => :standing(returns.standing(user, db, batch_id))
    :mine => :mine(returns.mine(user, db))
  }
}
