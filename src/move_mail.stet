// The mail that tells someone it's their move. It's queued with the pass, so a crash can't lose it.
import error
import json { Json }
import smtp
import server/backend { Tx, User }
import server/jobs
import server/mail
import ./account
import ./mail_settings
import ./model { Turn }
import ./state { database, State }

data Notice { to: Text, task_id: Text, subject: Text, text: Text }

Notice is Json { is_saved = true }

data Notices {}

Notices is jobs.Queue {
  name = "move_mail"
  Value = Notice
}

export query is_wanted(user: User, db: State) -> Bool { wants_mail(db, user.id) }

export mutation set_wanted(user: User, edit db: State, is_on: Bool) {
  db.wants_mail.put(user.id, is_on)
}

fn wants_mail(db: State, user_id: Str) -> Bool { db.wants_mail.get(user_id) else true }

pub fn announce(db: State, edit tx: Tx, task_id: Str, title: Str, turn: Turn) {
  if turn.holder == turn.passed_by or not wants_mail(db, turn.holder) { return }
  Notices {}.add(edit tx, turn.passed_by, Notice {
    to: turn.holder,
    task_id,
    subject: "Your move: {title.words().list().join(" ")}",  // A subject has to be one line.
    text: "{account.name_of(db, turn.passed_by)} passed this to you, for {turn.ask.phrase}:\n\n{turn.need}",
  })
}

// Runs until the server stops.
pub fn send_queued() { Notices {}.run_calls(database, :one_peer, send) }

fn send(job: jobs.Job<Notice>) {
  notice = job.value
  member = database.members().get(notice.to) else return
  if member.disabled or not wants_mail(database.state(), notice.to) { return }

  mailer = mail_settings.mailer()
  address =
    smtp.Address.parse_international(member.name) else fail jobs.give_up(error.other("bad address"))
  link: Href = "{mail_settings.site_url()}/tasks/{notice.task_id}"
  message = smtp.Mail {
    sender: smtp.Mailbox { name: "Whose Move Is It", address: mailer.sender },
    to: [smtp.Mailbox { name: "", address }],
    subject: notice.subject,
    text: "{notice.text}\n\n{link}\n\nYou can turn these emails off on your account's page.\n",
  }

  jobs.require_sent(mail.try_send_smtp(mailer.relay, job.idempotency_key, message))
}
