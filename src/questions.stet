// The questions that a relative sends.
import calls
import codec
import server/backend { After, Tx, User }
import server/private_rows { Private }
import ../share/subjects { Subject }
import ./access
import ./account
import ./books
import ./kept
import ./state { Memoir, Question, State }

pub type QuestionText = state.QuestionText

// At a memory a week, this many is months of answers.
const max_waiting = 10

pub fn is_waiting(question: Question, memoir: Memoir) -> Bool {
  question.settled_at is none and not memoir.closed.has(question.subject)
}

// A question that she has answered only for others is set aside, just as a declined one is, so that
// its asker can't tell that the memory exists. `position` is the answer's place in their book.
pub type Status = waiting | answered(position: Int) | set_aside
pub data Sent { key id: Text, subject: Subject, text: Text, asked_at: Moment, status: Status }
pub data Asking { storyteller: Text, closed: List<Subject>, sent: List<Sent> }

// Gives the newest questions first.
export query mine(user: User, db: State, memoir_id: Text) -> Asking {
  asker = access.relative(db, user, memoir_id)
  book = books.in_life_order(asker.memories(db))
  sent = asker.questions(db).map(((id, question)) => Sent {
    id,
    subject: question.subject,
    text: question.text,
    asked_at: question.asked_at,
    status: if book.find_where(dated => dated.memory.question_id == id) is some(position) {
      :answered(position)
    } else if is_waiting(question, asker.memoir) {
      :waiting
    } else {
      :set_aside
    },
  })

  Asking {
    storyteller: account.name_of(db, memoir_id),
    closed: asker.memoir.closed,
    sent: sent.sorted_by(it => it.asked_at).reversed(),
  }
}

// The id is random, since the store's own ids have a counter, from which a relative could tell that
// she has written something that isn't for them.
export mutation ask(
  _user: User,
  memoir_id: Text,
  subject: Subject,
  text: QuestionText,
) -> After<NewQuestion, ()> {
  After(NewQuestion { id: codec.hex(Random.bytes(16)), memoir_id, subject, text })
}

data NewQuestion { id: Text, memoir_id: Text, subject: Subject, text: QuestionText }

NewQuestion is backend.Change {
  fn save(self, user: User, edit db: State, edit tx: Tx) {
    claim kept.memories(old db, db)

    asker = access.relative(db, user, @memoir_id)
    if asker.memoir.closed.has(@subject) {
      storyteller = account.name_of(db, @memoir_id)
      fail calls.invalid("{storyteller} has closed that subject, so your question wasn't sent.")
    }

    if asker.questions(db).count(((_, it)) => is_waiting(it, asker.memoir)) >= max_waiting {
      fail calls.invalid(
        "You have {max_waiting} questions waiting. Take one back, or wait for an answer."
      )
    }

    question = Question { asker_id: asker.id, subject: @subject, text: @text, asked_at: tx.now }
    db.questions.insert((@memoir_id, @id), Private(@memoir_id, question))
  }
}

export mutation take_back(user: User, edit db: State, memoir_id: Text, id: Text) {
  claim kept.memories(old db, db)

  asker = access.relative(db, user, memoir_id)
  if not is_waiting(asker.question(db, id), asker.memoir) {
    fail calls.invalid("That question is no longer waiting, so it can't be taken back.")
  }

  db.questions.remove((memoir_id, id))
}
