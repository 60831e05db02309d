// Whose question comes next. Relatives take turns, so that one who asks a lot can't crowd out the
// rest. A new question always joins the back of the line, so it never replaces the one she's
// mulling over.
import ./questions
import ./state { Memoir, Question }

// `asked` has all of the memoir's questions, with their ids.
pub fn next_question(asked: [(Text, Question)], memoir: Memoir, now: Moment) -> (Text, Question)? {
  claim if result is some(chosen) {
    asked.has(chosen) and chosen.1.settled_at is none and not memoir.closed.has(chosen.1.subject)
  }

  claim if result?.1.put_off_until is some(until) { until <= now }

  // Only a question that's settled, closed or put off is passed over for none at all.
  claim (result is none) == every (_, question) in asked {
    question.settled_at is not none
      or memoir.closed.has(question.subject)
      or (question.put_off_until is some(until) and now < until)
  }

  ready = asked.filter(((_, question)) => is_ready(question, memoir, now))
  ready.min_by(((_, question)) => place_in_line(question, asked))
}

fn is_ready(question: Question, memoir: Memoir, now: Moment) -> Bool {
  questions.is_waiting(question, memoir) and (question.put_off_until else now) <= now
}

// A question joins the line when it's asked, or when it comes back from being put off. It goes to
// the back again whenever its asker has had a turn.
fn place_in_line(question: Question, asked: [(Text, Question)]) -> (Moment, Moment) {
  joined_at = question.put_off_until else question.asked_at
  last_turn = asked
    .filter(((_, other)) => other.asker_id == question.asker_id)
    .filter_map(((_, other)) => other.settled_at)
    .max()

  (max(joined_at, last_turn else joined_at), joined_at)
}
