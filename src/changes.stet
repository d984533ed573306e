// Tells a librarian what has happened to a batch since its blend was reviewed.
import server/backend { Staff }
import ../share/seeds { Harvest, Target }
import ./access
import ./account
import ./state { Batch, Return, Review, State }

pub fn since(
  review: Review,
  db: State,
  librarian: Staff,
  batch_id: Str,
  batch: Batch,
) -> List<Text> {
  var sentences = List<Text>()
  returns = access.all_returns(db, librarian, batch_id)
  for (grower_id, saved) in returns {
    if saved.revision <= review.revision { continue }
    reviewed = review.blend.share_of(grower_id)?.harvest
    sentences.push(about_return(account.name_of(db, grower_id), reviewed, saved))
  }

  for share in review.blend.shares {
    if returns.any(((grower_id, _)) => grower_id == share.grower_id) { continue }
    sentences.push("{account.name_of(db, share.grower_id)} withdrew {counts(share.harvest)}.")
  }

  if batch.target != review.blend.target {
    sentences.push("The target went from {goal(review.blend.target)} to {goal(batch.target)}.")
  }

  if sentences.is_empty() {
    sentences.push("Something was changed, and then changed back.")
  }

  sentences
}

fn about_return(name: Str, reviewed: Harvest?, saved: Return) -> Text {
  was = reviewed else return "{name} added {counts(saved.harvest)}."
  if was == saved.harvest {
    return "{name}'s return was edited. Its counts are the same, so check its note."
  }

  "{name} changed {counts(was)} to {counts(saved.harvest)}."
}

fn counts(harvest: Harvest) -> Text {
  "{harvest.seeds.with_noun("seed", "seeds")} from {harvest.plants.with_noun("plant", "plants")}"
}

fn goal(target: Target) -> Text {
  "{target.seeds.with_noun("seed", "seeds")} and {target.fewest_plants.with_noun("plant", "plants")}"
}
