// The mail that tells each grower what to do with their seed once its batch has closed.
import error
import json { Json }
import smtp
import server/jobs
import server/mail
import server/saved_state { Tx }
import ../share/seeds { seeds_text }
import ./mail_settings { Mailer }
import ./state { Batch, State, database }

data Letter { batch_id: Text, grower_id: Text }
Letter is Json { is_saved = true }

data Letters {}

Letters is jobs.Queue {
  name = "letters"
  Value = Letter
}

// Call this in the change that closes the batch, so that a crash can't lose the letters.
pub fn write_to_growers(db: State, edit tx: Tx, batch_id: Str) {
  for (_, grower_id) in db.returns.all().under(batch_id).keys() {
    Letters {}.add(edit tx, batch_id, Letter { batch_id, grower_id })
  }
}

// Sends the letters until the server stops. account_mail logs what's wrong with the settings.
pub fn send_all() {
  (mailer, site_url) = (mail_settings.mailer(), mail_settings.site_url()) catch _ { return }
  Letters {}.run_calls(database, :one_peer, job => send(mailer, site_url, job))
}

// If this fails, it's called again later.
fn send(mailer: Mailer, site_url: Href, job: jobs.Job<Letter>) {
  Letter { batch_id, grower_id } = job.value
  member = database.members().get(grower_id) else return
  if member.disabled { return }
  address =
    smtp.Address.parse_international(member.name) else fail jobs.give_up(error.other("bad address"))

  db = database.state()
  batch = db.batches.get(batch_id) else panic("a batch is never removed")
  link: Href = "{site_url}/batches/{batch_id}"
  message = smtp.Mail {
    sender: smtp.Mailbox { name: "Seed Pool", address: mailer.sender },
    to: [smtp.Mailbox { name: "", address }],
    subject: "What to do with your saved seed",
    text: "{wording(batch, grower_id).trim()}\n\n{link}\n",
  }

  with mail.Transport = mailer.relay {
    jobs.require_sent(mail.try_send(job.idempotency_key, message))
  }
}

fn wording(batch: Batch, grower_id: Str) -> Text {
  variety: Text = "{batch.variety.name} ({batch.variety.crop})"
  :confirmed(review, _) = batch.stage
    else return "The batch of {variety} has been called off, so all your seed is yours to keep."

  if review.blend.share_of(grower_id) is some(share) and share.drawn > 0 {
    kept = share.harvest.seeds - share.drawn
    return """
      The blend of {variety} is confirmed.
      Please hand over {seeds_text(share.drawn)}, and keep {kept.with_commas()}.

      {batch.instructions}
      """
  }

  "The blend of {variety} is confirmed. It takes none of your seed, so that's all yours to keep."
}
