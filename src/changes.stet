// Tells a librarian what has happened to a batch since its blend was reviewed. A review only
// records the returns that were in its blend, so this can't say how any other stood.
import server/backend { Staff }
import server/members { Members }
import ../share/seeds { Harvest, Target, plants_text, seeds_text }
import ./access
import ./account
import ./state { Batch, Return, Review, State }

pub fn since(
  review: Review,
  db: State,
  accounts: Members,
  librarian: Staff,
  batch_id: Str,
  batch: Batch,
) -> List<Text> {
  var sentences = List<Text>()
  returns = access.all_returns(db, librarian, batch_id)
  for (grower_id, saved) in returns {
    name = account.distinct_name(db, accounts, librarian, grower_id)
    is_set_aside = db.exclusions.has((batch_id, grower_id))
    held_back = db.held_back_by(batch_id, grower_id)
    sentences.push(
      about_return(review, grower_id, name, saved, held_back, is_set_aside) else continue
    )
  }

  for share in review.blend.shares {
    if returns.any(((grower_id, _)) => grower_id == share.grower_id) { continue }
    name = account.distinct_name(db, accounts, librarian, share.grower_id)
    sentences.push("{name} withdrew {counts(share.harvest)}.")
  }

  if batch.target != review.blend.target {
    sentences.push("The target went from {goal(review.blend.target)} to {goal(batch.target)}.")
  }

  if sentences.is_empty() {
    sentences.push(
      "The blend has the same returns. Perhaps a change was undone, or was to one that's set aside."
    )
  }

  sentences
}

fn about_return(
  review: Review,
  grower_id: Str,
  name: Str,
  saved: Return,
  held_back: Int,
  is_set_aside: Bool,
) -> Text? {
  is_edited = saved.revision > review.revision
  match (review.blend.share_of(grower_id), is_set_aside) {
    (some(_), true) => "{name}'s return was set aside."
    (none, false) if not is_edited => "{name}'s return was put back."
    (_, _) if not is_edited => none
    (none, false) => "{name}'s {counts(saved.harvest)} came into the blend."
    (none, true) => "{name}'s return is new or edited, and is set aside."
    (some(was), false) if was.harvest != saved.harvest and was.held_back != held_back => "{name} changed {counts(was.harvest)} to {counts(saved.harvest)}, and {holding(was.held_back, held_back)}."
    (some(was), false) if was.harvest != saved.harvest =>
      "{name} changed {counts(was.harvest)} to {counts(saved.harvest)}."
    (some(was), false) if was.held_back != held_back =>
      "{name} {holding(was.held_back, held_back)}."
    (some(_), false) => "{name}'s return was edited. Its counts are the same, so check its note."
  }
}

fn counts(harvest: Harvest) -> Text {
  "{seeds_text(harvest.seeds)} from {plants_text(harvest.plants)}"
}

fn holding(was: Int, now: Int) -> Text {
  "went from holding back {seeds_text(was)} to {now.with_commas()}"
}

fn goal(target: Target) -> Text {
  "{seeds_text(target.seeds)} and {plants_text(target.fewest_plants)}"
}
