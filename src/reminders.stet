// The weekly email that tells a storyteller that her next prompt is waiting.
import smtp
import server/backend { Tx, User }
import server/jobs
import server/mail
import ./access
import ./account
import ./calendar
import ./kept
import ./mail_settings { Mailer }
import ./state { database, Reminder, State }

// After this many with no memory in between, they pause until she writes again. She may be ill or
// gone, and someone else may be reading her mail.
const max_unanswered = 4

export query are_on(user: User, db: State) -> Bool { db.reminders.has(user.id) }

export mutation switch(user: User, edit db: State, edit tx: Tx, is_on: Bool) {
  claim kept.memories(old db, db)

  id = access.storyteller(db, user).id
  if is_on { begin(edit db, id, tx.now) } else { db.reminders.remove(id) }
}

pub fn begin(edit db: State, memoir_id: Str, now: Moment) {
  db.reminders.put(memoir_id, Reminder { due_at: now + calendar.week })
}

// Each memory starts the week again, so that she isn't reminded of what she has just done.
pub fn postpone(edit db: State, memoir_id: Str, now: Moment) {
  claim kept.memories(old db, db)

  if db.reminders.has(memoir_id) { begin(edit db, memoir_id, now) }
}

// ## Sending them

// A job holds the storyteller's id.
data ReminderMails {}
ReminderMails is jobs.Queue { name = "reminders" }

pub fn queue_when_due() {
  jobs.when_due(database, db => db.reminders.times(it => it.due), queue)
}

// The next is counted from now, so that a server that has been off doesn't send several at once.
fn queue(edit db: State, edit tx: Tx, memoir_id: Str) {
  claim kept.memories(old db, db)

  reminder = db.reminders.get(memoir_id) else panic("a row that's due is there")
  unanswered = reminder.unanswered + 1
  due_at: Moment? = if unanswered < max_unanswered { tx.now + calendar.week } else { none }
  db.reminders.put(memoir_id, Reminder { due_at, unanswered })
  ReminderMails {}.add(edit tx, memoir_id, memoir_id)
}

// account_mail.stet logs what's wrong if the settings can't be read.
pub fn send_queued() {
  (mailer, site_url) = (mail_settings.mailer(), mail_settings.site_url()) catch _ { return }
  ReminderMails {}.run_calls(database, :one_peer, job => send(mailer, site_url, job))
}

// The mail doesn't quote the prompt, since it would stay in her inbox after she closed its subject.
fn send(mailer: Mailer, site_url: Href, job: jobs.Job<Text>) {
  if not database.state().reminders.has(job.value) { return }
  member = database.members().get(job.value) else return
  address = smtp.Address.parse_international(member.name) else return
  message = smtp.Mail {
    sender: smtp.Mailbox { name: "One Memory Each Week", address: mailer.sender },
    to: [smtp.Mailbox { name: "", address }],
    subject: "This week's question is waiting",
    text: """
      Dear {account.name_of(database.state(), job.value)},

      Whenever you have a quiet half hour, this week's question is here:
      {site_url}

      You can stop these reminders under Settings.

      """,
  }

  jobs.require_sent(mail.try_send_smtp(mailer.relay, job.idempotency_key, message))
}
