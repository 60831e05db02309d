// The one prompt that the storyteller sees, and what she can do with it besides answering.
import calls
import server/backend { Now, Tx, User }
import server/private_rows { Private }
import ../share/subjects { Subject }
import ../share/years { Year }
import ./access { saved_question, Storyteller }
import ./addresses { Spelled }
import ./calendar
import ./coverage { Decade }
import ./ideas { Idea }
import ./kept
import ./questions
import ./state { Memoir, Question, State }
import ./turns

pub data Asked {
  key id: Text,
  asker_id: Text,
  asker: Text,
  asker_email: Spelled,
  subject: Subject,
  text: Text,
}

pub data Invitation { decade: Decade, idea: Idea? }
pub type Prompt = question(Asked) | invitation(Invitation)

// Without this, a curious family would keep her from ever reaching her unexplored years.
const questions_between_invitations = 2

// `has_question_next` says whether skipping an invitation would bring up a question. `years` has
// the year of each memory.
pub data Week {
  prompt: Prompt,
  has_question_next: Bool,
  is_written: Bool,
  life: List<Decade>,
  years: List<Int>,
}

// This is none for someone who has no memoir.
export query this_week(user: User, db: State, now: Now) -> Week? {
  claim if succeeds and result is some(week) and subject_of(week.prompt) is some(subject) {
    not access.has_closed(db, user.id, subject)
  }

  claim succeeds and (result is none) == (db.memoirs.row(user.id) is none)

  // A question is in its asker's words, and isn't one that she has answered, declined or put off.
  claim if succeeds and result?.prompt is some(:question(shown)) {
    is_ready(db, user.id, shown.id, now) and is_as_sent(shown, db, user.id)
  }

  // Nor is it from someone whose questions she has stopped.
  claim if succeeds and access.stops_hold(db) and result?.prompt is some(:question(shown)) {
    not access.has_stopped(db, user.id, shown.asker_id)
  }

  // She's asked one whenever any is ready, unless she has just answered two.
  claim if succeeds and result is some(week) and db.memoirs.row(user.id) is some(memoir) {
    week.has_question_next == (any id: Text { is_ready(db, user.id, id, now) })
      and (week.prompt is :question(_))
        == (week.has_question_next and memoir.questions_in_a_row < 2)
  }

  // An invitation is to the thinnest decade that she has lived, going by the saved dates.
  claim if succeeds
      and result?.prompt is some(:invitation(offered))
      and db.memoirs.row(user.id) is some(memoir) {
    coverage.is_thinnest(
      offered.decade,
      memoir.birth_year,
      max(memoir.birth_year, calendar.this_year(now)),
      saved_years(db, user.id),
    )
  }

  if not access.has_memoir(db, user) { return none }
  author = access.storyteller(db, user)
  next = turns.next_question(author.questions(db), author.memoir, now)
  is_invitation_due = author.memoir.questions_in_a_row >= questions_between_invitations
  Week {
    prompt: if next is some((id, question)) and not is_invitation_due {
      :question(asked(db, author, id, question))
    } else {
      :invitation(thinnest_invitation(author.memoir, author.timeline(db).years(), now))
    },
    has_question_next: next is not none,
    is_written: author.memoir.last_written_at is some(time) and now < time + calendar.week,
    life: decades_of(db, author, now),
    years: author.timeline(db).years().map(year => Int(year)),
  }
}

spec fn is_ready(db: State, memoir_id: Text, id: Text, now: Moment) -> Bool {
  is_unsettled(db, memoir_id, id)
    and if saved_question(db, memoir_id, id)?.put_off_until is some(until) { until <= now }
}

// Whether it's there, and she hasn't answered it, declined it or closed its subject.
spec fn is_unsettled(db: State, memoir_id: Text, id: Text) -> Bool {
  saved_question(db, memoir_id, id) is some(saved)
    and saved.settled_at is none
    and not access.has_closed(db, memoir_id, saved.subject)
}

spec fn is_as_sent(shown: Asked, db: State, memoir_id: Text) -> Bool {
  saved_question(db, memoir_id, shown.id) is some(saved)
    and (shown.asker_id, shown.subject, shown.text) == (saved.asker_id, saved.subject, saved.text)
    and shown.asker == (saved.signed else db.names.row(saved.asker_id) else "")
    and db.memberships.row((memoir_id, saved.asker_id)) is some(membership)
    and shown.asker_email == addresses.spell_out(membership.email)
}

spec fn saved_years(db: State, memoir_id: Text) -> [Year] {
  timeline = access.saved_timeline(db, memoir_id) else return []
  timeline.entries.values().map(entry => entry.year)
}

spec fn subject_of(prompt: Prompt) -> Subject? {
  match prompt {
    :question(question) => question.subject
    :invitation(invitation) => invitation.idea?.subject
  }
}

fn asked(db: State, author: Storyteller, id: Str, question: Question) -> Asked {
  Asked {
    id,
    asker_id: question.asker_id,
    asker: questions.asker_name(db, question),
    asker_email: addresses.spell_out(author.asker_email(db, question)),
    subject: question.subject,
    text: question.text,
  }
}

fn invitation_to(decade: Decade, memoir: Memoir) -> Invitation {
  Invitation { decade, idea: ideas.for_decade(decade.number, decade.memory_count, memoir.closed) }
}

// `years` has the year of each memory that counts.
pub fn thinnest_invitation(memoir: Memoir, years: [Year], now: Moment) -> Invitation {
  birth_year = memoir.birth_year
  invitation_to(coverage.thinnest(birth_year, latest_year(birth_year, now), years), memoir)
}

// This is the present year, unless the server's clock has been set back to before her birth.
fn latest_year(birth_year: Year, now: Moment) -> Year { max(birth_year, calendar.this_year(now)) }

// ## While she writes
// The writing screen keeps to the prompt that she began with, even if another is next by now.

// This is none once the question has been taken back, settled, or had its subject closed.
export query question(user: User, db: State, id: Text) -> Asked? {
  claim if succeeds and result is some(shown) { not access.has_closed(db, user.id, shown.subject) }
  claim if succeeds { (result is not none) == is_unsettled(db, user.id, id) }
  claim if succeeds and result is some(shown) { shown.id == id and is_as_sent(shown, db, user.id) }
  claim if succeeds and access.stops_hold(db) and result is some(shown) {
    not access.has_stopped(db, user.id, shown.asker_id)
  }

  author = access.storyteller(db, user)
  asked(db, author, id, try waiting_question(db, author, id))
}

export query invitation(user: User, db: State, now: Now, number: Int) -> Invitation {
  claim if succeeds and result.idea is some(idea) {
    not access.has_closed(db, user.id, idea.subject)
  }

  author = access.storyteller(db, user)
  decade = decades_of(db, author, now).get(number) else fail calls.not_found()
  invitation_to(decade, author.memoir)
}

fn decades_of(db: State, author: Storyteller, now: Moment) -> List<Decade> {
  (birth_year, years) = (author.memoir.birth_year, author.timeline(db).years())
  this_year = latest_year(birth_year, now)
  List.filled_by(coverage.decade_count(birth_year, this_year), number => {
    coverage.decade(number, birth_year, this_year, years)
  })
}

// ## Moving on

export mutation put_off(user: User, edit db: State, edit tx: Tx, id: Text) {
  claim if succeeds {
    saved_question(db, user.id, id)?.put_off_until == tx.now + 168h
  }

  claim kept.memories(old db, db) and kept.other_questions(old db, db, user.id, id)

  author = access.storyteller(db, user)
  waiting = waiting_question(db, author, id) else fail no_longer_waiting()
  later = Question { ..waiting, put_off_until: tx.now + calendar.week }
  db.questions.put((author.id, id), Private(author.id, later))
}

export mutation decline(user: User, edit db: State, edit tx: Tx, id: Text) {
  claim if succeeds { saved_question(db, user.id, id)?.settled_at is not none }
  claim kept.memories(old db, db) and kept.other_questions(old db, db, user.id, id)

  if not settle(edit db, access.storyteller(db, user), id, tx.now) { fail no_longer_waiting() }
}

export mutation skip_invitation(user: User, edit db: State) {
  claim kept.memories(old db, db)

  memoir = access.storyteller(db, user).memoir
  db.memoirs.put(user.id, Memoir { ..memoir, questions_in_a_row: 0 })
}

// Notes that she has written a memory, and returns the id of the question that it answers. If that
// has stopped waiting meanwhile, the memory stands alone, so that her writing is never refused.
pub fn note_memory(edit db: State, author: Storyteller, question_id: Text?, now: Moment) -> Text? {
  claim result is none or result == question_id
  claim if result is some(id) { saved_question(db, author.id, id)?.settled_at is not none }
  claim kept.memories(old db, db) and kept.other_questions(old db, db, author.id, question_id)
  claim only_settles(old db, db, author.id)

  is_answer = question_id is some(id) and settle(edit db, author, id, now)
  questions_in_a_row = if is_answer { author.memoir.questions_in_a_row + 1 } else { 0 }
  db.memoirs.put(author.id, Memoir { ..author.memoir, questions_in_a_row, last_written_at: now })
  if is_answer { question_id } else { none }
}

pub fn settle_all_from(edit db: State, author: Storyteller, asker_id: Str, now: Moment) {
  claim only_settles(old db, db, author.id) and kept.all_but_asker(old db, db, author.id, asker_id)
  claim every id: Text {
    if saved_question(db, author.id, id) is some(question) and question.asker_id == asker_id {
      not questions.is_waiting(question, author.memoir)
    }
  }

  all = author.questions(db)
  for done, (id, it) in all {
    invariant kept.all_but_asker(old db, db, author.id, asker_id)
    invariant every other: Text {
      if saved_question(db, author.id, other) is some(question)
          and question.asker_id == asker_id
          and questions.is_waiting(question, author.memoir) {
        all[done..].has((other, question))
      }
    }

    invariant only_settles(old db, db, author.id)

    if it.asker_id == asker_id { _ = settle(edit db, author, id, now) }
  }
}

// Whether all that has happened to the questions is that some of hers have been settled.
pub spec fn only_settles(before: State, after: State, author_id: Str) -> Bool {
  every key: (Text, Text) {
    is_kept(before.questions.row(key), after.questions.row(key), key.0, author_id)
  }
}

// Whether a row is as it was, or is one of hers that has been settled and is otherwise the same.
spec fn is_kept(
  was: Private<Question>?,
  now: Private<Question>?,
  memoir_id: Str,
  author_id: Str,
) -> Bool {
  now == was
    or (memoir_id == author_id
      and was?.read(private_rows.read_as(author_id)) is some(before)
      and now?.read(private_rows.read_as(author_id)) is some(after)
      and after.settled_at is not none
      and after == Question { ..before, settled_at: after.settled_at })
}

// Returns false if the question wasn't waiting.
fn settle(edit db: State, author: Storyteller, id: Str, now: Moment) -> Bool {
  waiting = waiting_question(db, author, id) else return false
  db.questions.put((author.id, id), Private(author.id, Question { ..waiting, settled_at: now }))
  true
}

fn waiting_question(db: State, author: Storyteller, id: Str) -> Question? {
  found = try author.question(db, id)
  if questions.is_waiting(found, author.memoir) { found } else { none }
}

fn no_longer_waiting() -> calls.CallError { calls.invalid("That question is no longer waiting.") }
