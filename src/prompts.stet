// The one prompt that the storyteller sees, and what she can do with it besides answering.
import calls
import server/backend { Now, Tx, User }
import server/private_rows { Private }
import ../share/subjects { Subject }
import ../share/years { Year }
import ./access { saved_question, Storyteller }
import ./addresses { Spelled }
import ./calendar
import ./coverage { Decade }
import ./invitations { Invitation }
import ./kept
import ./questions
import ./state { Memoir, Question, State }
import ./turns

pub data WaitingQuestion {
  key id: Text,
  asker_id: Text,
  asker: Text,
  asker_email: Spelled,
  subject: Subject,
  text: Text,
}

pub type Prompt = question(WaitingQuestion) | invitation(Invitation)

// Without this, a curious family would keep her from ever reaching her unexplored years.
const questions_between_invitations = 2

// `has_question_next` says whether skipping an invitation would bring up a question. `years` has
// the year of each memory.
pub data Week {
  prompt: Prompt,
  has_question_next: Bool,
  is_written: Bool,
  life: List<Decade>,
  years: List<Int>,
}

// This is none for someone who has no memoir.
export query this_week(user: User, db: State, now: Now) -> Week? {
  claim if succeeds and result is some(week) and subject_of(week.prompt) is some(subject) {
    not access.has_closed(db, user.id, subject)
  }

  claim succeeds and (result is none) == (db.memoirs.row(user.id) is none)

  // A question is in its asker's words, and isn't one that she has answered, declined or put off.
  claim if succeeds and result?.prompt is some(:question(shown)) {
    is_ready(db, user.id, shown.id, now) and is_as_sent(shown, db, user.id)
  }

  // Nor is it from someone whose questions she has stopped.
  claim if succeeds and access.stops_hold(db) and result?.prompt is some(:question(shown)) {
    not access.has_stopped(db, user.id, shown.asker_id)
  }

  // She's asked one whenever any is ready, unless she has just answered two.
  claim if succeeds and result is some(week) and db.memoirs.row(user.id) is some(memoir) {
    week.has_question_next == (any id: Text { is_ready(db, user.id, id, now) })
      and (week.prompt is :question(_))
        == (week.has_question_next and memoir.questions_in_a_row < 2)
  }

  // An invitation is to the thinnest decade that she has lived, going by the saved dates.
  claim if succeeds
      and result?.prompt is some(:invitation(offered))
      and db.memoirs.row(user.id) is some(memoir) {
    coverage.is_thinnest(
      offered.decade,
      memoir.birth_year,
      max(memoir.birth_year, calendar.this_year(now)),
      saved_years(db, user.id),
    )
  }

  if not access.has_memoir(db, user) { return none }
  author = access.storyteller(db, user)
  next = turns.next_question(author.questions(db), author.memoir, now)
  years = author.timeline(db).years()
  is_invitation_due = author.memoir.questions_in_a_row >= questions_between_invitations
  Week {
    prompt: if next is some((id, question)) and not is_invitation_due {
      :question(asked(db, author, id, question))
    } else {
      :invitation(invitations.to_thinnest(author.memoir, years, now))
    },
    has_question_next: next is not none,
    is_written: author.memoir.last_written_at is some(time) and now < time + calendar.week,
    life: invitations.decades_lived(author.memoir, years, now),
    years: years.map(year => Int(year)),
  }
}

spec fn is_ready(db: State, memoir_id: Text, id: Text, now: Moment) -> Bool {
  is_unsettled(db, memoir_id, id)
    and if saved_question(db, memoir_id, id)?.put_off_until is some(until) { until <= now }
}

// Whether it's there, and she hasn't answered it, declined it or closed its subject.
spec fn is_unsettled(db: State, memoir_id: Text, id: Text) -> Bool {
  saved_question(db, memoir_id, id) is some(saved)
    and saved.settled_at is none
    and not access.has_closed(db, memoir_id, saved.subject)
}

spec fn is_as_sent(shown: WaitingQuestion, db: State, memoir_id: Text) -> Bool {
  saved_question(db, memoir_id, shown.id) is some(saved)
    and (shown.asker_id, shown.subject, shown.text) == (saved.asker_id, saved.subject, saved.text)
    and shown.asker == (saved.signed else db.names.row(saved.asker_id) else "")
    and db.memberships.row((memoir_id, saved.asker_id)) is some(membership)
    and shown.asker_email == addresses.spell_out(membership.email)
}

spec fn saved_years(db: State, memoir_id: Text) -> [Year] {
  timeline = access.saved_timeline(db, memoir_id) else return []
  timeline.entries.values().map(entry => entry.year)
}

spec fn subject_of(prompt: Prompt) -> Subject? {
  match prompt {
    :question(question) => question.subject
    :invitation(invitation) => invitation.idea?.subject
  }
}

fn asked(db: State, author: Storyteller, id: Str, question: Question) -> WaitingQuestion {
  WaitingQuestion {
    id,
    asker_id: question.asker_id,
    asker: questions.asker_name(db, question),
    asker_email: addresses.spell_out(author.asker_email(db, question)),
    subject: question.subject,
    text: question.text,
  }
}

// ## While she writes
// The writing screen keeps to the prompt that she began with, even if another is next by now.

// This is none once the question has been taken back, settled, or had its subject closed.
export query question(user: User, db: State, id: Text) -> WaitingQuestion? {
  claim if succeeds and result is some(shown) { not access.has_closed(db, user.id, shown.subject) }
  claim if succeeds { (result is not none) == is_unsettled(db, user.id, id) }
  claim if succeeds and result is some(shown) { shown.id == id and is_as_sent(shown, db, user.id) }
  claim if succeeds and access.stops_hold(db) and result is some(shown) {
    not access.has_stopped(db, user.id, shown.asker_id)
  }

  author = access.storyteller(db, user)
  asked(db, author, id, try questions.waiting_question(db, author, id))
}

export query invitation(user: User, db: State, now: Now, number: Int) -> Invitation {
  claim if succeeds and result.idea is some(idea) {
    not access.has_closed(db, user.id, idea.subject)
  }

  author = access.storyteller(db, user)
  life = invitations.decades_lived(author.memoir, author.timeline(db).years(), now)
  invitations.to_decade(life.get(number) else fail calls.not_found(), author.memoir)
}

// ## Moving on

export mutation put_off(user: User, edit db: State, edit tx: Tx, id: Text) {
  claim if succeeds {
    saved_question(db, user.id, id)?.put_off_until == tx.now + 168h
  }

  claim kept.memories(old db, db) and kept.other_questions(old db, db, user.id, id)

  author = access.storyteller(db, user)
  waiting = questions.waiting_question(db, author, id) else fail no_longer_waiting()
  later = Question { ..waiting, put_off_until: tx.now + calendar.week }
  db.questions.put((author.id, id), Private(author.id, later))
}

export mutation decline(user: User, edit db: State, edit tx: Tx, id: Text) {
  claim if succeeds { saved_question(db, user.id, id)?.settled_at is not none }
  claim kept.memories(old db, db) and kept.other_questions(old db, db, user.id, id)

  if not questions.settle(edit db, access.storyteller(db, user), id, tx.now) {
    fail no_longer_waiting()
  }
}

export mutation skip_invitation(user: User, edit db: State) {
  claim kept.memories(old db, db)

  memoir = access.storyteller(db, user).memoir
  db.memoirs.put(user.id, Memoir { ..memoir, questions_in_a_row: 0 })
}

// Notes that she has written a memory, and returns the id of the question that it answers. If that
// has stopped waiting meanwhile, the memory stands alone, so that her writing is never refused.
pub fn note_memory(edit db: State, author: Storyteller, question_id: Text?, now: Moment) -> Text? {
  claim result is none or result == question_id
  claim if result is some(id) { saved_question(db, author.id, id)?.settled_at is not none }
  claim kept.memories(old db, db) and kept.other_questions(old db, db, author.id, question_id)
  claim kept.only_settles(old db, db, author.id)

  is_answer = question_id is some(id) and questions.settle(edit db, author, id, now)
  questions_in_a_row = if is_answer { author.memoir.questions_in_a_row + 1 } else { 0 }
  db.memoirs.put(author.id, Memoir { ..author.memoir, questions_in_a_row, last_written_at: now })
  if is_answer { question_id } else { none }
}

fn no_longer_waiting() -> calls.CallError { calls.invalid("That question is no longer waiting.") }
