// Topping up a jar that's short, or finishing it as it is. Both say how it stood when the librarian
// decided.
import calls { Seen }
import server/backend { Staff, Tx }
import server/members { Members }
import ../share/jar { Jar, Shortfall }
import ./access
import ./letters
import ./state { State }

// The top-up that a batch's jar would get now, or none unless the batch is "Short".
pub fn draft_top_up(db: State, accounts: Members, librarian: Staff, id: Str, jar: Jar) -> Jar? {
  if not jar.is_short() or db.finished.has(id) { return none }
  var disabled = Set<Text>()
  for part in jar.parts {
    grower_id = part.share.grower_id
    if access.account_of(accounts, librarian, grower_id).disabled { disabled.add(grower_id) }
  }

  jar.topped_up(disabled)
}

export mutation top_up(
  librarian: Staff,
  edit db: State,
  edit tx: Tx,
  id: Text,
  seen: Seen<Shortfall>,
) {
  next = top_up_as_seen(db, tx.members, librarian, id, seen)
  if next.contents().what_it_lacks() is some(lacking) {
    fail calls.invalid("This jar can't be topped up, since {lacking} would be lacking.")
  }

  db.top_ups.put(id, next)
  letters.write_to_those_asked(edit tx, id, next)
}

export mutation finish(
  librarian: Staff,
  edit db: State,
  edit tx: Tx,
  id: Text,
  seen: Seen<Shortfall>,
) {
  _ = top_up_as_seen(db, tx.members, librarian, id, seen)
  db.finished.insert(id, tx.now)
}

fn top_up_as_seen(
  db: State,
  accounts: Members,
  librarian: Staff,
  id: Str,
  seen: Seen<Shortfall>,
) -> Jar {
  jar = db.jar_of(id, access.batch(db, id)) else fail calls.invalid(is_not_short)
  next = draft_top_up(db, accounts, librarian, id, jar) else fail calls.invalid(is_not_short)
  seen.check_unchanged(
    Shortfall(next),
    message: "This jar has just changed. Have another look at it.",
  )
  next
}

const is_not_short =
  "A jar can only be topped up or finished while it's short, and nobody is awaited."
