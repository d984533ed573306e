// The mail that tells each grower what to do with their seed once its batch has closed.
import error
import json { Json }
import smtp
import server/jobs
import server/mail
import server/saved_state { Tx }
import ../share/jar { Jar }
import ../share/reading_order { isolated }
import ../share/seeds { Harvest, seeds_text, top_up_warning }
import ./mail_settings { Mailer }
import ./state { State, database }

// Round 0 is the batch's closing, and any other is a top-up.
data Letter { batch_id: Text, grower_id: Text, round: Int = 0 }
Letter is Json { is_saved = true }

data Letters {}

Letters is jobs.Queue {
  name = "letters"
  Value = Letter
}

// Call this in the change that closes the batch, so that a crash can't lose the letters.
pub fn write_to_growers(db: State, edit tx: Tx, batch_id: Str) {
  proved require db.batches.row(batch_id)?.stage is some(:confirmed(_, _) | :called_off(_))

  for (_, grower_id) in db.returns.all().under(batch_id).keys() {
    Letters {}.add(edit tx, batch_id, Letter { batch_id, grower_id })
  }
}

// Likewise, call this in the change that saves the top-up.
pub fn write_to_those_asked(edit tx: Tx, batch_id: Str, top_up: Jar) {
  for part in top_up.parts {
    if part.tally.asked == 0 { continue }
    letter = Letter { batch_id, grower_id: part.share.grower_id, round: top_up.round }
    Letters {}.add(edit tx, batch_id, letter)
  }
}

// Sends the letters until the server stops. account_mail logs what's wrong with the settings.
pub fn send_all() {
  (mailer, site_url) = (mail_settings.mailer(), mail_settings.site_url()) catch _ { return }

  // A relay may word a sending limit or a full mailbox as it does a bad address.
  options = jobs.Options { give_up: :not_ever }
  Letters {}.run_calls(database, :one_peer, job => send(mailer, site_url, job), options: options)
}

// If this fails, it's called again later.
fn send(mailer: Mailer, site_url: Href, job: jobs.Job<Letter>) {
  claim before mail.try_send(_, sent) {
    last wording(_, job.value.batch_id, job.value.grower_id, job.value.round) returned some(checked)
      and checked.bytes.is_prefix_of(sent.text.bytes)
  }

  Letter { batch_id, grower_id, round } = job.value
  member = database.members().get(grower_id) else return
  if member.disabled { return }
  words = wording(database.state(), batch_id, grower_id, round) else return
  address =
    smtp.Address.parse_international(member.name) else fail jobs.give_up(error.other("bad address"))

  link: Href = "{site_url}/batches/{batch_id}"
  message = smtp.Mail {
    sender: smtp.Mailbox { name: "Seed Pool", address: mailer.sender },
    to: [smtp.Mailbox { name: "", address }],
    subject: "What to do with your saved seed",
    text: "{words}\n\n{link}\n",
  }

  with mail.Transport = mailer.relay {
    jobs.require_sent(mail.try_send(job.idempotency_key, message))
  }
}

// Mail can be late, so this returns none if that round's request has been ticked off or counted
// meanwhile. Nor is someone told to keep all their seed once a top-up has asked for some.
fn wording(db: State, batch_id: Str, grower_id: Str, round: Int) -> Text? {
  claim if db.is_valid()
      and db.still_asked_of(batch_id, grower_id) > 0
      and db.batches.row(batch_id)?.stage is some(:confirmed(_, _)) {
    (result is none) == (round != (db.top_ups.row(batch_id)?.round else 0))
  }

  claim if db.is_valid() and db.came_from(batch_id, grower_id) is not none { result is none }
  claim if db.top_ups.row(batch_id) is none and round == 0 {
    (result is none) == (db.came_from(batch_id, grower_id) is not none)
  }

  claim if db.is_valid() and result is some(letter) {
    is_truthful(db, batch_id, grower_id, round, letter)
  }

  batch = db.batches.get(batch_id) else panic("a batch is never removed")
  variety: Text = "{isolated(batch.variety.name)} ({isolated(batch.variety.crop)})"
  :confirmed(review, _) = batch.stage
    else return "The batch of {variety} has been called off, so all your seed is yours to keep."

  tally = db.tally_of(batch_id, review.blend, grower_id)
  if tally.came is not none { return none }
  saved = db.returns.get((batch_id, grower_id)) else panic("a closed batch keeps its returns")
  portions = db.portions_of(batch_id, grower_id, saved.harvest, tally)

  // If this grower is awaited, there's no need to go through the whole jar.
  is_warned = db.has_seed_to_spare(batch_id, grower_id, portions)
    and (tally.awaited() > 0 or db.is_filling(batch_id, batch))
  warning: Text = if is_warned { "\n\n{top_up_warning}" } else { "" }
  if not tally.was_ever_asked() {
    return "The blend of {variety} is confirmed. It takes none of your seed, so that's all yours to keep.{warning}"
  }

  if tally.asked == 0 or round != db.round_of(batch_id) { return none }
  request: Text = "{asking_for(tally.asked, variety, round)}, and keep {portions.kept().with_commas()}.{advice_line(saved.harvest)}{warning}"
  instructions = batch.instructions.trim_end()
  if instructions.is_empty() { request } else { "{request}\n\n{instructions}" }
}

fn asking_for(seeds: Int, variety: Str, round: Int) -> Text {
  if round == 0 {
    return "The blend of {variety} is confirmed.\nPlease hand over {seeds_text(seeds)}"
  }

  "Some seed for {variety} didn't arrive. Please hand over {seeds.with_noun("more seed", "more seeds")}"
}

fn advice_line(harvest: Harvest) -> Text {
  claim result.bytes == from_each_plant(harvest.plants)

  if harvest.how_to_take() is some(advice) { "\n{advice}" } else { "" }
}

// The letter asks for just what the library is still waiting for, and from each of the plants that
// the grower reported. It has them keep all that they saved, less that and what they've handed
// over, and warns them if they could give more.
spec fn is_truthful(db: State, batch_id: Str, grower_id: Str, round: Int, letter: Str) -> Bool {
  batch = db.batches.row(batch_id) else return false
  variety = isolated(batch.variety.name).bytes + " (" + isolated(batch.variety.crop).bytes + ")"
  if batch.stage is not :confirmed(_, _) {
    return letter.bytes
      == "The batch of " + variety + " has been called off, so all your seed is yours to keep."
  }

  opening = "The blend of " + variety + " is confirmed."
  (given, asked) = (db.handed_over_by(batch_id, grower_id), db.still_asked_of(batch_id, grower_id))
  is_warned =
    db.could_give_more(batch_id, grower_id) and (asked > 0 or db.is_filling(batch_id, batch))
  warning: [u8] = if is_warned { "\n\n" + top_up_warning.bytes } else { [] }
  if asked == 0 {
    return given == 0
      and db.top_ups.row(batch_id)?.tally_of(grower_id).was_short != true
      and letter.bytes
        == opening + " It takes none of your seed, so that's all yours to keep." + warning
  }

  saved = db.returns.row((batch_id, grower_id)) else return false
  noun = if asked == 1 { " seed" } else { " seeds" }
  request = if round == 0 {
    opening + "\nPlease hand over " + decimal_with_commas(asked) + noun
  } else {
    "Some seed for "
      + variety
      + " didn't arrive. Please hand over "
      + decimal_with_commas(asked)
      + " more"
      + noun
  }

  rest = ", and keep " + decimal_with_commas(saved.harvest.seeds - given - asked) + "."
  round == (db.top_ups.row(batch_id)?.round else 0)
    and 0 < asked <= saved.harvest.seeds - given
    and (request + rest + from_each_plant(saved.harvest.plants) + warning).is_prefix_of(
      letter.bytes
    )
}

spec fn from_each_plant(plants: Int) -> [u8] {
  if plants <= 1 { return [] }
  "\nTake them as evenly as you can from your "
    + decimal_with_commas(plants)
    + " plants. If your seed is already mixed, stir it well first."
}
