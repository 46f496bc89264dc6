// Tells one side by email what the other has said, since the laundry seldom has the app open.
import error
import json { Json }
import smtp
import server/backend { Tx }
import server/jobs
import server/mail
import ./access
import ./account
import ./addresses
import ./mail_settings { Mailer }
import ./state { database, State }
import ./write_off { Proposal }

pub table News | subject: Str                       | verb: Str {
  proposed     | "A write-off needs your answer"    | "proposes"
  agreed       | "Your write-off has been agreed"   | "has agreed"
  declined     | "Your write-off has been declined" | "has declined"
}

data Notice { recipient_id: Text, subject: Text, text: Text }

Notice is Json { is_saved = true }

data Notices {}

Notices is jobs.Queue {
  name = "write_off_notices"
  Value = Notice
}

// The mail is queued in the same change, so it goes only if that's saved.
pub fn tell_other_side(db: State, edit tx: Tx, news: News, proposal: Proposal) {
  (name, pieces) =
    (account.name_of(db, tx.user_id), proposal.kind.counted(proposal.consent.quantity))
  source: Text = if proposal.bag_id is some(id) {
    "from {db.bag(id).title()}"
  } else {
    "as probably lost"
  }

  text: Text = "{name} {news.verb} to write off {pieces} {source}."
  for member in tx.members.list().items {
    if access.side_spoken_for(db, member) is some(side) and write_off.side_of(tx.role) != side {
      Notices {}.add(edit tx, member.id, Notice {
        recipient_id: member.id,
        subject: news.subject,
        text,
      })
    }
  }
}

// Runs until the server stops. `account_mail.send_links` logs what's wrong with the settings.
pub fn send_queued() {
  mailer = mail_settings.mailer() catch _ { return }
  site_url = mail_settings.site_url() catch _ { return }
  Notices {}.run_calls(database, :one_peer, job => deliver(mailer, site_url, job))
}

fn deliver(mailer: Mailer, site_url: Href, job: jobs.Job<Notice>) {
  member = database.members().get(job.value.recipient_id) else return
  if access.side_spoken_for(database.state(), member) is none { return }
  address = addresses.for_mail(member.name) else fail jobs.give_up(error.other("bad address"))
  link: Href = "{site_url}/write-offs"
  message = smtp.Mail {
    sender: smtp.Mailbox { name: "Back From the Laundry", address: mailer.sender },
    to: [smtp.Mailbox { name: "", address }],
    subject: job.value.subject,
    text: "{job.value.text}\n\n{link}\n",
  }

  jobs.require_sent(mail.try_send_smtp(mailer.relay, job.idempotency_key, message))
}
