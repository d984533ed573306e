// Setting a return aside, as when its seed may have crossed, and putting it back. Each export says
// how the return stood when the librarian decided.
import calls { Seen }
import server/backend { Staff, Tx, User }
import server/members { Members }
import server/private_rows { Private }
import ../share/seeds { Reason }
import ./access
import ./state { State }

// Only the grower moves a return's revision on, so it's the rest that shows what another librarian
// has decided. Disabling a grower keeps an earlier reason, and a late Put back mustn't undo it.
pub data ReturnState { revision: Int, why_set_aside: Text?, is_disabled: Bool }

export mutation set_aside(
  librarian: Staff,
  edit db: State,
  edit tx: Tx,
  batch_id: Text,
  grower_id: Text,
  seen: Seen<ReturnState>,
  reason: Reason,
) {
  batch = access.open_batch(db, batch_id)
  current = state_of(db, tx.members, librarian, batch_id, grower_id)
  seen.check_unchanged(current, message: has_changed)
  db.exclusions.put((batch_id, grower_id), Private(grower_id, reason))
  db.batches.put(batch_id, batch.revised())
}

export mutation put_back(
  librarian: Staff,
  edit db: State,
  edit tx: Tx,
  batch_id: Text,
  grower_id: Text,
  seen: Seen<ReturnState>,
) {
  batch = access.open_batch(db, batch_id)
  current = state_of(db, tx.members, librarian, batch_id, grower_id)
  seen.check_unchanged(current, message: has_changed)
  if not db.exclusions.has((batch_id, grower_id)) { return }
  db.exclusions.remove((batch_id, grower_id))
  db.batches.put(batch_id, batch.revised())
}

// Takes a grower who has just been disabled out of every open blend.
pub fn set_aside_disabled(edit db: State, grower_id: Str) {
  claim is_out_of_open_blends(db, grower_id) and only_sets_aside(old db, db, grower_id)

  keys = db.returns.all_with_key(it => it.grower, grower_id).keys()
  for done, key in keys {
    invariant only_sets_aside(old db, db, grower_id)
    invariant every i in 0..done {
      if db.batches.row(keys[i].0)?.is_open() == true { db.exclusions.row(keys[i]) is not none }
    }

    batch = db.batches.get(key.0) else panic("a batch is never removed")
    if not batch.is_open() or db.exclusions.has(key) { continue }
    db.exclusions.put(key, Private(grower_id, account_disabled))
    db.batches.put(key.0, batch.revised())
  }
}

pub spec fn is_out_of_open_blends(db: State, grower_id: Str) -> Bool {
  every id: Text {
    if db.batches.row(id)?.stage is some(:collecting | :in_review(_)) {
      not db.has_usable_return(id, grower_id)
    }
  }
}

// Nobody else is set aside, and every earlier reason is kept. A batch only changes if it's open and
// the grower has just been set aside in it, and then it's only given a new revision.
pub spec fn only_sets_aside(before: State, after: State, grower_id: Str) -> Bool {
  identical(after, State { ..before, batches: after.batches, exclusions: after.exclusions })
    and (every key: (Text, Text) {
      if key.1 != grower_id {
        identical(after.exclusions.row(key), before.exclusions.row(key))
      }
    })
    and every id: Text { is_same_or_set_aside(before, after, id, grower_id) }
}

spec fn is_same_or_set_aside(before: State, after: State, batch_id: Str, grower_id: Str) -> Bool {
  reason = after.exclusions.row((batch_id, grower_id))
  if identical(reason, before.exclusions.row((batch_id, grower_id))) {
    return identical(after.batches.row(batch_id), before.batches.row(batch_id))
  }

  before.has_usable_return(batch_id, grower_id)
    and reason?.owner == grower_id
    and before.batches.row(batch_id) is some(batch)
    and batch.is_open()
    and identical(after.batches.row(batch_id), some(batch.revised()))
}

const account_disabled: Reason = "This account was disabled."

pub fn state_of(
  db: State,
  accounts: Members,
  librarian: Staff,
  batch_id: Str,
  grower_id: Str,
) -> ReturnState {
  ReturnState {
    revision: access.any_return(db, librarian, batch_id, grower_id).revision,
    why_set_aside: access.why_set_aside(db, User.of_staff(librarian), (batch_id, grower_id)),
    is_disabled: access.account_of(accounts, librarian, grower_id).disabled,
  }
}

const has_changed = "Someone has just changed this return. Have another look at it."
