// The queue of mail about roll calls. A letter is saved in the change that causes it, so a crash or
// a relay that's down only delays it.
import error
import json { Json }
import smtp
import server/backend { Tx }
import server/jobs
import server/mail
import ./mail_settings { Mailer }
import ./state { database }

pub data Letter { member_id: Text, subject: Text, text: Text }

pub Letter is Json { is_saved = true }

data Outbox {}

Outbox is jobs.Queue {
  name = "letters"
  Value = Letter
}

// Subjects take turns, so a warning doesn't wait behind a thousand requests for a check.
pub fn send(edit tx: Tx, letter: Letter) { Outbox {}.add(edit tx, letter.subject, letter) }

// Runs until the server stops. account_mail.stet logs what's wrong with the settings.
pub fn deliver_all() {
  (mailer, site_url) = (mail_settings.mailer(), mail_settings.site_url()) catch _ { return }
  Outbox {}.run_calls(database, :one_peer, job => deliver(mailer, site_url, job))
}

fn deliver(mailer: Mailer, site_url: Href, job: jobs.Job<Letter>) {
  member = database.members().get(job.value.member_id) else return
  if member.disabled { return }
  address =
    smtp.Address.parse_international(member.name) else fail jobs.give_up(error.other("bad address"))
  message = smtp.Mail {
    sender: smtp.Mailbox { name: "After the Storm", address: mailer.sender },
    to: [smtp.Mailbox { name: "", address }],
    subject: job.value.subject,
    text: "{job.value.text}\n\n{site_url}\n",
  }

  jobs.require_sent(mail.try_send_smtp(mailer.relay, job.idempotency_key, message))
}
