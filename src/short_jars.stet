// Topping up a jar that's short, or finishing it as it is. Both say how it stood when the librarian
// decided.
import calls { Seen }
import server/backend { Staff, Tx }
import server/members { Members }
import ../share/jar { Jar, Shortfall }
import ./access
import ./letters
import ./state { State }

// The top-up that a batch's jar would get now, or none unless the batch is "Short".
pub fn draft_top_up(db: State, accounts: Members, librarian: Staff, id: Str, jar: Jar) -> Jar? {
  claim if result is some(next) {
    every part in next.parts {
      if accounts.get(part.share.grower_id)?.disabled == true { part.tally.asked == 0 }
    }
  }

  if not db.is_short_and_unfinished(id, jar) { return none }
  growers = jar.parts.map(part => part.share.grower_id)
  held_back = Map.of(growers, grower_id => (grower_id, Int(db.held_back_by(id, grower_id))))
  jar.topped_up(access.disabled_among(accounts, librarian, growers), held_back)
}

export mutation top_up(
  librarian: Staff,
  edit db: State,
  edit tx: Tx,
  id: Text,
  seen: Seen<Shortfall>,
) {
  claim identical(db, State { ..old db, top_ups: db.top_ups })
  claim if succeeds {
    db.top_ups.row(id) is some(saved)
      and saved.round == seen.value.round
      and saved.parts.map(part => (part.tally.settled, part.tally.asked)) == seen.value.seeds
      and every part in saved.parts {
        if (old tx.members).get(part.share.grower_id)?.disabled == true { part.tally.asked == 0 }
      }
  }

  claim if succeeds and old db.is_valid() {
    db.top_ups.row(id) is some(saved) and every part in saved.parts {
      db.returns.row((id, part.share.grower_id)) is some(reported)
        and part.tally.settled + part.tally.asked + db.held_back_by(id, part.share.grower_id)
          <= reported.harvest.seeds
    }
  }

  claim if succeeds { letters.write_to_those_asked(batch_id: id) returned _ }

  next = top_up_as_seen(db, tx.members, librarian, id, seen)
  if next.contents().what_it_lacks() is some(lacking) {
    fail calls.invalid("This jar can't be topped up, since {lacking} would be lacking.")
  }

  db.top_ups.put(id, next)
  letters.write_to_those_asked(edit tx, id, next)
}

export mutation finish(
  librarian: Staff,
  edit db: State,
  edit tx: Tx,
  id: Text,
  seen: Seen<Shortfall>,
) {
  claim identical(db, State { ..old db, finished: db.finished })

  _ = top_up_as_seen(db, tx.members, librarian, id, seen)
  db.finished.insert(id, tx.now)
}

fn top_up_as_seen(
  db: State,
  accounts: Members,
  librarian: Staff,
  id: Str,
  seen: Seen<Shortfall>,
) -> Jar {
  jar = db.jar_of(id, access.batch(db, id)) else fail calls.invalid(is_not_short)
  next = draft_top_up(db, accounts, librarian, id, jar) else fail calls.invalid(is_not_short)
  seen.check_unchanged(
    Shortfall(next),
    message: "This jar has just changed. Have another look at it.",
  )
  next
}

const is_not_short =
  "A jar can only be topped up or finished while it's short, and nobody is awaited."
