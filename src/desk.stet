// What librarians see.
import server/backend { Request, Staff, User }
import server/members { Members }
import ../share/blend { Blend }
import ../share/jar { Jar, Tally }
import ../share/seeds { Harvest }
import ./access
import ./account
import ./batches { Summary }
import ./changes
import ./exclusions { ReturnState }
import ./short_jars
import ./state { State, database }

pub data Line {
  key grower_id: Text,
  name: Text,
  email: Text,
  distinct_name: Text,  // This has their address too, if another account has their name.
  harvest: Harvest,
  held_back: Int,
  note: Text,
  state: ReturnState,
  original_share: Int,  // What the blend asks of them, whatever has come since.
  tally: Tally?,        // They have one if they're in a confirmed blend.
}

// All that there is to know about one batch.
pub data Sheet {
  batch: Summary,
  revision: Int,
  blend: Blend,  // Once that's confirmed, this is what has come in, plus what's awaited.
  lines: List<Line>,
  reviewer: Text = "",  // The name of whoever is reviewing the blend, or has confirmed it.
  is_own_review: Bool = false,
  changes: List<Text> = [],  // What has happened since the review began.
  round: Int = 0,            // How many times its jar has been topped up.
  top_up: Jar? = none,       // While it's "Short", this is the jar as a top-up would leave it.
}

// Every batch, with the newest first.
export query list(librarian: Staff, db: State) -> List<Summary> {
  access.all_batches(db, librarian)
    .map(((id, batch)) => batches.summary(db, id, batch, db.blend_of(id, batch)))
}

// The accounts aren't part of State, and a query that reads them can't take `db`. If someone
// joins and reports between these two reads, the query fails, and the page asks again.
export query sheet(librarian: Staff, request: Request, id: Text) -> Sheet {
  // A claim can't name what `read` passes to its closure, so this takes it from the call inside.
  claim if succeeds {
    any sheet_for(db, _, _, _) returned _ {
      is_truthful(db, id, result) and shows_what_came(db, id, result)
    }
  }

  accounts = database.members()
  database.read(request, db => sheet_for(db, accounts, librarian, id))
}

spec fn is_truthful(db: State, id: Str, shown: Sheet) -> Bool {
  saved = db.batches.row(id) else return false

  // A librarian who starts a review at this revision has been shown the blend that it saves.
  is_reviewable = shown.revision == saved.revision
    and if saved.is_open() { shown.blend == db.draft_blend(id, saved.target) }

  // They expect from each grower what that grower is asked for, and are told what came.
  is_reviewable
    and if db.is_valid() {
      every line in shown.lines {
        line.original_share == db.original_share_of(id, line.grower_id)
          and line.held_back == (db.held_back.row((id, line.grower_id)) else 0)
          and if line.tally is some(tally) { db.is_tally_of(id, line.grower_id, tally) }
      }
    }
}

// A confirmed batch's figures and its label are drawn from the sheet's blend. That has just what
// has come in or is awaited, and by the time that there's a label, nothing is awaited.
spec fn shows_what_came(db: State, id: Str, shown: Sheet) -> Bool {
  batch = db.batches.row(id) else return false
  if batch.stage is not :confirmed(_, _) { return shown.batch.status is not :complete }
  if not db.is_valid() { return true }
  db.backs(id, shown.blend)
    and shown.blend.shares.sum(share => share.drawn) <= batch.target.seeds
    and every share in shown.blend.shares {
      share.drawn == db.handed_over_by(id, share.grower_id) + db.still_asked_of(id, share.grower_id)
        and if shown.batch.status is :complete { db.still_asked_of(id, share.grower_id) == 0 }
    }
}

fn sheet_for(db: State, accounts: Members, librarian: Staff, id: Str) -> Sheet {
  claim if succeeds { is_truthful(db, id, result) }
  claim if succeeds { shows_what_came(db, id, result) }

  batch = access.batch(db, id)
  blend = db.blend_of(id, batch)
  jar = db.jar_of(id, batch)
  lines = lines_for(db, accounts, librarian, id, blend, jar)
  summary = batches.summary(db, id, batch, blend)
  var sheet = Sheet {
    batch: summary,
    revision: batch.revision,
    blend: jar?.contents() else blend,
    lines,
  }

  if batch.stage is :in_review(review) | :confirmed(review, _) {
    sheet.reviewer = account.name_of(db, review.librarian_id)
    sheet.is_own_review = access.own_review(librarian.id, batch) is not none
    if summary.status is :changed {
      sheet.changes = changes.since(review, db, accounts, librarian, id, batch)
    }
  }

  if jar is some(filling) {
    sheet.round = filling.round
    sheet.top_up = short_jars.draft_top_up(db, accounts, librarian, id, filling)
  }

  sheet
}

fn lines_for(
  db: State,
  accounts: Members,
  librarian: Staff,
  batch_id: Str,
  blend: Blend,
  jar: Jar?,
) -> List<Line> {
  claim if succeeds and blend.has_each_grower_once() {
    every line in result { line.original_share == blend.taken_from(line.grower_id) }
  }

  claim if succeeds {
    every line in result { line.held_back == db.held_back_by(batch_id, line.grower_id) }
  }

  claim if succeeds {
    every line in result {
      if line.tally is some(tally) {
        jar is some(filling) and any part in filling.parts {
          part.share.grower_id == line.grower_id and part.tally == tally
        }
      }
    }
  }

  reader = User.of_staff(librarian)
  tallies = Map.of(jar?.parts else [], part => (part.share.grower_id, part.tally))
  var lines = List<Line>()
  for (grower_id, saved) in access.all_returns(db, librarian, batch_id) {
    lines.push(Line {
      grower_id,
      name: account.name_of(db, grower_id),
      email: access.account_of(accounts, librarian, grower_id).name,
      distinct_name: account.distinct_name(db, accounts, librarian, grower_id),
      harvest: saved.harvest,
      held_back: db.held_back_by(batch_id, grower_id),
      note: access.read_private(reader, saved.note),
      state: exclusions.state_of(db, accounts, librarian, batch_id, grower_id),
      original_share: blend.drawn_from(grower_id),
      tally: tallies.get(grower_id),
    })
  }

  lines
}
