// The questions that a relative sends, from when they're asked until they're settled.
import calls
import codec
import server/backend { After, Tx, User }
import server/private_rows { Private }
import ../share/subjects { Subject }
import ./access { Relative, saved_question, Storyteller }
import ./account
import ./books
import ./kept
import ./plain_book { Edition }
import ./state { Memoir, Question, State }

pub type QuestionText = state.QuestionText

// At a memory a week, this many is months of answers.
const max_waiting = 10

pub fn is_waiting(question: Question, memoir: Memoir) -> Bool {
  question.settled_at is none and not memoir.closed.has(question.subject)
}

pub fn asker_name(db: State, question: Question) -> Text {
  question.signed else account.name_of(db, question.asker_id)
}

// A question that she has answered only for others is set aside, just as a declined one is, so that
// its asker can't tell that the memory exists. `position` is the answer's place in their book.
pub type Status = waiting | answered(position: Int) | set_aside
pub data Sent { key id: Text, subject: Subject, text: Text, asked_at: Moment, status: Status }
pub data Asking { storyteller: Text, is_stopped: Bool, closed: List<Subject>, sent: List<Sent> }

// Gives the newest questions first.
export query mine(user: User, db: State, memoir_id: Text) -> Asking {
  claim if succeeds {
    every sent in result.sent {
      saved_question(db, memoir_id, sent.id) is some(question)
        and (question.asker_id, question.subject, question.text)
          == (user.id, sent.subject, sent.text)
    }
  }

  claim if succeeds {
    db.memberships.row((memoir_id, user.id))?.standing == :member
  }

  claim if succeeds {
    result.is_stopped == access.has_stopped(db, memoir_id, user.id)
  }

  // "Answered" leads to the page of their own book that answers it.
  spec edition = Edition { memoir_id, reader_id: user.id }
  claim if succeeds {
    any ids: List<Text> {
      edition.is_listed_by(db, ids)
        and every sent in result.sent { has_right_status(sent, db, memoir_id, ids) }
    }
  }

  asker = access.relative(db, user, memoir_id)
  answered = answered_in_book(db, asker)
  sent = asker.questions(db).map(((id, question)) => Sent {
    id,
    subject: question.subject,
    text: question.text,
    asked_at: question.asked_at,
    status: if answered.find(id) is some(position) {
      :answered(position)
    } else if is_waiting(question, asker.memoir) {
      :waiting
    } else {
      :set_aside
    },
  })

  prove every ids: List<Text> {
    if edition.answers(db, ids, answered) {
      every it in sent { has_right_status(it, db, memoir_id, ids) }
    }
  }

  spec unsorted = sent
  newest_first = sent.sorted_by(it => it.asked_at).reversed()
  prove every it in newest_first { unsorted.has(it) }

  Asking {
    storyteller: account.name_of(db, memoir_id),
    is_stopped: asker.is_stopped(db),
    closed: asker.memoir.closed,
    sent: newest_first,
  }
}

// `ids` are the memories in the asker's book.
spec fn has_right_status(sent: Sent, db: State, memoir_id: Text, ids: [Text]) -> Bool {
  if sent.status is :answered(at) {
    return 0 <= at < ids.size
      and access.saved_memory(db, memoir_id, ids[at])?.question_id == sent.id
  }

  not ids.any(id => access.saved_memory(db, memoir_id, id)?.question_id == sent.id)
    and saved_question(db, memoir_id, sent.id) is some(question)
    and (sent.status is :waiting)
      == (question.settled_at is none and not access.has_closed(db, memoir_id, question.subject))
}

// Gives the id of the question that each page of their book answers, if any.
pub fn answered_in_book(db: State, reader: Relative) -> List<Text?> {
  spec edition = Edition { memoir_id: reader.memoir_id(), reader_id: reader.id }
  claim any ids: List<Text> {
    edition.is_listed_by(db, ids) and edition.answers(db, ids, result)
  }

  book = books.in_life_order(reader.memories(db))
  prove every dated in book { access.is_saved(db, edition.memoir_id, dated) }
  prove edition.is_listed_by(db, book.map(dated => dated.id))
  book.map(dated => dated.memory.question_id)
}

// The id is random, since the store's own ids have a counter, from which a relative could tell that
// she has written something that isn't for them.
export mutation ask(
  _user: User,
  memoir_id: Text,
  subject: Subject,
  text: QuestionText,
) -> After<NewQuestion, ()> {
  claim if succeeds {
    result.value == NewQuestion { id: result.value.id, memoir_id, subject, text }
  }

  After(NewQuestion { id: codec.hex(Random.bytes(16)), memoir_id, subject, text })
}

pub data NewQuestion { id: Text, memoir_id: Text, subject: Subject, text: QuestionText }

pub NewQuestion is backend.Change {
  fn save(self, user: User, edit db: State, edit tx: Tx) {
    claim if succeeds {
      saved_question(db, @memoir_id, @id) == Question {
        asker_id: user.id,
        signed: db.names.row(user.id),
        subject: @subject,
        text: @text,
        asked_at: tx.now,
      }
    }

    claim kept.memories(old db, db)

    asker = access.relative(db, user, @memoir_id)
    storyteller = account.name_of(db, @memoir_id)
    if asker.is_stopped(db) {
      fail calls.invalid("{storyteller} isn't taking questions from you just now.")
    }

    if asker.memoir.closed.has(@subject) {
      fail calls.invalid("{storyteller} has closed that subject, so your question wasn't sent.")
    }

    if asker.questions(db).count(((_, it)) => is_waiting(it, asker.memoir)) >= max_waiting {
      fail calls.invalid(
        "You have {max_waiting} questions waiting. Take one back, or wait for an answer."
      )
    }

    question = Question {
      asker_id: asker.id,
      signed: db.names.get(asker.id),
      subject: @subject,
      text: @text,
      asked_at: tx.now,
    }

    db.questions.insert((@memoir_id, @id), Private(@memoir_id, question))
  }
}

export mutation take_back(user: User, edit db: State, memoir_id: Text, id: Text) {
  claim kept.memories(old db, db) and kept.other_questions(old db, db, memoir_id, id)

  asker = access.relative(db, user, memoir_id)
  if not is_waiting(asker.question(db, id), asker.memoir) {
    fail calls.invalid("That question is no longer waiting, so it can't be taken back.")
  }

  db.questions.remove((memoir_id, id))
}

// ## Settling them, which only the storyteller does

pub fn waiting_question(db: State, author: Storyteller, id: Str) -> Question? {
  found = try author.question(db, id)
  if is_waiting(found, author.memoir) { found } else { none }
}

// Returns false if the question wasn't waiting.
pub fn settle(edit db: State, author: Storyteller, id: Str, now: Moment) -> Bool {
  waiting = waiting_question(db, author, id) else return false
  db.questions.put((author.id, id), Private(author.id, Question { ..waiting, settled_at: now }))
  true
}

pub fn settle_all_from(edit db: State, author: Storyteller, asker_id: Str, now: Moment) {
  claim kept.only_settles(old db, db, author.id)
    and kept.all_but_asker(old db, db, author.id, asker_id)
  claim every id: Text {
    if saved_question(db, author.id, id) is some(question) and question.asker_id == asker_id {
      not is_waiting(question, author.memoir)
    }
  }

  all = author.questions(db)
  for done, (id, it) in all {
    invariant kept.all_but_asker(old db, db, author.id, asker_id)
    invariant every other: Text {
      if saved_question(db, author.id, other) is some(question)
          and question.asker_id == asker_id
          and is_waiting(question, author.memoir) {
        all[done..].has((other, question))
      }
    }

    invariant kept.only_settles(old db, db, author.id)

    if it.asker_id == asker_id { _ = settle(edit db, author, id, now) }
  }
}
