// Places to start, for an invitation to write about a decade. Each keeps to one subject, so that
// closing the subject is enough to stop it.
import ../share/subjects { Subject }

pub data Idea { subject: Subject, text: Text }

// An idea suits the decades from `first` to `last`, where 0 is childhood.
table Suggestion | subject: Subject | first: Int | last: Int | text: Str {
  first_home     | :home            | 0          | 0         | "Walk through the first home you remember. What do you see?"
  games          | :pastimes        | 0          | 0         | "What did you play, and where?"
  parents_day    | :parents         | 0          | 0         | "What was an ordinary day like for the people who raised you?"
  first_teacher  | :school          | 0          | 0         | "Which teacher can you still picture?"
  best_friend    | :friends         | 1          | 1         | "Who was your best friend, and what did you get up to?"
  songs          | :pastimes        | 1          | 2         | "Which song takes you straight back?"
  last_lesson    | :school          | 1          | 1         | "What do you remember of your last year at school?"
  own_place      | :home            | 2          | 2         | "What was the first place that you could call your own?"
  first_job      | :work            | 1          | 2         | "How did you come by your first job?"
  working_day    | :work            | 3          | 5         | "What filled an ordinary working day?"
  journey        | :travel          | 2          | 12        | "Where did you go that you had never been before?"
  company        | :friends         | 3          | 12        | "Whose company did you most enjoy?"
  table_talk     | :food            | 0          | 12        | "What was usually on the table, and who made it?"
  celebration    | :traditions      | 0          | 12        | "Which celebration stands out?"
  free_hours     | :pastimes        | 4          | 12        | "What did you do when you had an afternoon to yourself?"
  news           | :politics        | 1          | 12        | "Which piece of news do you remember hearing, and where were you?"
  changed_mind   | :lessons         | 3          | 12        | "What did you change your mind about?"
}

// Each memory that she adds to the decade brings up the next idea.
pub fn for_decade(decade: Int, memory_count: Size, closed: [Subject]) -> Idea? {
  claim if result is some(idea) { not closed.has(idea.subject) }

  suitable =
    Suggestion.all.filter(it => it.first <= decade <= it.last and not closed.has(it.subject))
  if suitable.is_empty() { return none }
  chosen = suitable[memory_count % suitable.size]
  Idea { subject: chosen.subject, text: chosen.text }
}

test "each memory brings a new idea, and every decade has one" {
  expect for_decade(0, 0, [])?.subject == :home and for_decade(0, 1, [])?.subject == :pastimes
  expect for_decade(each(0..=12), 0, []) is not none
}
