// What a librarian does about a jar that's short. Each export says how the jar stood when they
// decided.
import calls { Seen }
import server/backend { Staff, Tx }
import ../share/jar { Jar }
import ./access
import ./state { State }

// All that a decision about a short jar rests on. It has a number for each of the blend's shares.
pub data Shortfall { handed_over: List<Int> }

// Returns none unless the batch is "Short".
pub fn shortfall_of(db: State, batch_id: Str, jar: Jar) -> Shortfall? {
  if not jar.is_short() or db.finished.has(batch_id) { return none }
  Shortfall { handed_over: jar.parts.map(part => part.tally.handed_over()) }
}

export mutation finish(_: Staff, edit db: State, edit tx: Tx, id: Text, seen: Seen<Shortfall>) {
  jar = db.jar_of(id, access.batch(db, id)) else fail calls.invalid(is_not_short)
  shortfall = shortfall_of(db, id, jar) else fail calls.invalid(is_not_short)
  seen.check_unchanged(shortfall, message: "This jar has just changed. Have another look at it.")
  db.finished.insert(id, tx.now)
}

const is_not_short =
  "A jar can only be topped up or finished while it's short, and nobody is awaited."
