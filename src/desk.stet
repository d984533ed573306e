// What librarians see.
import server/backend { Staff }
import ../share/blend { Blend }
import ../share/seeds { Harvest }
import ./access
import ./account
import ./batches { Summary }
import ./state { State }

pub data Line { key grower_id: Text, name: Text, harvest: Harvest, note: Text, hand_over: Int }

// All that there is to know about one batch.
pub data Sheet { batch: Summary, revision: Int, blend: Blend, lines: List<Line> }

// Every batch, with the newest first.
export query list(librarian: Staff, db: State) -> List<Summary> {
  access.all_batches(db, librarian)
    .map(((id, batch)) => batches.summary(id, batch, db.blend_of(id, batch)))
}

export query sheet(librarian: Staff, db: State, id: Text) -> Sheet {
  batch = access.batch(db, id)
  blend = db.blend_of(id, batch)
  lines = lines_for(db, librarian, id, blend)
  Sheet { batch: batches.summary(id, batch, blend), revision: batch.revision, blend, lines }
}

fn lines_for(db: State, librarian: Staff, batch_id: Str, blend: Blend) -> List<Line> {
  var lines = List<Line>()
  for (grower_id, saved) in access.all_returns(db, librarian, batch_id) {
    lines.push(Line {
      grower_id,
      name: account.name_of(db, grower_id),
      harvest: saved.harvest,
      note: access.read_private(librarian.id, librarian.role, saved.note),
      hand_over: blend.drawn_from(grower_id),
    })
  }

  lines
}
