// What a change leaves as it was. The mutations' claims use these, which are never run. Each speaks
// of every memoir, and not just the caller's.
import server/private_rows { Private }
import ./access { saved_date, saved_memory, saved_question }
import ./plain_book { Edition }
import ./state { Memory, Question, State }

// Every memory has the words, the readers and the date that it had, and none has come or gone.
pub spec fn memories(before: State, after: State) -> Bool {
  identical(after.memories, before.memories) and dates(before, after)
}

// Every memory but one has the words and the readers that it had, and no other has come or gone.
pub spec fn other_memories(before: State, after: State, memoir_id: Text, id: Text) -> Bool {
  every key: (Text, Text) {
    key == (memoir_id, id) or after.memories.row(key) == before.memories.row(key)
  }
}

// The same, apart from which of one memoir's memories one person may read.
pub spec fn all_but_reader(before: State, after: State, memoir_id: Text, person_id: Text) -> Bool {
  every key: (Text, Text) {
    after.memories.row(key) == before.memories.row(key)
      or (key.0 == memoir_id
        and saved_memory(before, memoir_id, key.1) is some(was)
        and saved_memory(after, memoir_id, key.1) is some(now)
        and now == Memory { ..was, readers: now.readers }
        and every other: Text {
          other == person_id or now.readers.has(other) == was.readers.has(other)
        })
  }
}

// Every question but the one with this id, if there is one, is as it was.
pub spec fn other_questions(before: State, after: State, memoir_id: Text, id: Text?) -> Bool {
  every key: (Text, Text) {
    (key.0 == memoir_id and id == key.1) or after.questions.row(key) == before.questions.row(key)
  }
}

// Every question is as it was, apart from those that one person has sent to one storyteller.
pub spec fn all_but_asker(before: State, after: State, memoir_id: Text, person_id: Text) -> Bool {
  every key: (Text, Text) {
    after.questions.row(key) == before.questions.row(key)
      or (key.0 == memoir_id and saved_question(before, memoir_id, key.1)?.asker_id == person_id)
  }
}

// Whether all that has happened to the questions is that some of hers have been settled.
pub spec fn only_settles(before: State, after: State, author_id: Str) -> Bool {
  every key: (Text, Text) {
    is_same_or_settled(before.questions.row(key), after.questions.row(key), key.0, author_id)
  }
}

// Whether a row is as it was, or is one of hers that has been settled and is otherwise the same.
spec fn is_same_or_settled(
  was: Private<Question>?,
  now: Private<Question>?,
  memoir_id: Str,
  author_id: Str,
) -> Bool {
  now == was
    or (memoir_id == author_id
      and was?.read(private_rows.read_as(author_id)) is some(before)
      and now?.read(private_rows.read_as(author_id)) is some(after)
      and after.settled_at is not none
      and after == Question { ..before, settled_at: after.settled_at })
}

// Every book has the pages that it had, each with the same question above it.
pub spec fn books(before: State, after: State) -> Bool {
  every edition: Edition {
    every id: Text {
      edition.has(after, id) == edition.has(before, id)
        and edition.page(after, id) == edition.page(before, id)
    }
  }
}

pub spec fn dates(before: State, after: State) -> Bool {
  identical(after.timelines, before.timelines)
}

// Nothing at all has changed, apart from one memoir's timeline.
pub spec fn all_but_timeline(before: State, after: State, memoir_id: Text) -> Bool {
  State { names, memoirs, memberships, memories: rows, timelines, unticks, questions, reminders } =
    after
  identical((names, memoirs, memberships), (before.names, before.memoirs, before.memberships))
    and identical(
      (rows, unticks, questions, reminders),
      (before.memories, before.unticks, before.questions, before.reminders),
    )
    and timelines.differs_only_at(before.timelines, memoir_id)
}

// Every memory but one has the date that it had, and the same rank among those of that date.
pub spec fn other_dates(before: State, after: State, memoir_id: Text, id: Text) -> Bool {
  every key: (Text, Text) {
    key == (memoir_id, id) or saved_date(after, key.0, key.1) == saved_date(before, key.0, key.1)
  }
}
