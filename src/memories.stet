// Writing memories down, correcting them, ordering them and deleting them.
import calls { Edit, Seen }
import server/backend { Tx, User }
import ../share/months { Part }
import ./access { DatedMemory, saved_date, saved_memory, Storyteller }
import ./books
import ./calendar
import ./dates { Given, Unit, When }
import ./family
import ./kept
import ./prompts
import ./reminders
import ./state { Memory, State }
import ./ticks { Tick }
import ./timeline { has_arrivals_last, is_swapped }

pub type Title = state.Title
pub type Story = state.Story

// All that she fills in. `readers` has the ids of relatives. `ticks` isn't saved, and has one for
// each reader that a correction adds.
//
// `when`, `unit` and `part` make up a Given. They're kept apart because unfinished writing is
// stored under these fields' names, and wouldn't reopen if they moved into one.
pub data Details {
  title: Title,
  text: Story,
  when: When,
  unit: Unit = :years,
  part: Part? = none,
  readers: List<Text>,
  ticks: List<Tick> = [],
}

fn Details.given(self) -> Given { Given { when: @when, unit: @unit, part: @part } }

// That's a memory a week for 38 years. Each new date saves the whole timeline, so it needs a limit.
const max_memories = 2_000

// A book is sent whole, and removing a relative saves each of their memories again in one change,
// whose size `state.store_options` limits.
const max_text_bytes = 30_000_000

fn check_room(db: State, author: Storyteller, added_bytes: Int) {
  if not has_room(db.memories.sum_by(it => it.text_bytes, author.id), added_bytes) {
    fail calls.invalid("Your memoir is full. Shorten this memory, or shorten or delete another.")
  }
}

// A memoir that was saved before there was a limit may be over it, and she can still correct that.
fn has_room(used_bytes: Size, added_bytes: Int) -> Bool {
  added_bytes <= max(max_text_bytes - used_bytes, 0)
}

expect has_room(29_999_999, 1) and not has_room(29_999_999, 2)
expect has_room(40_000_000, each(0, -1)) and not has_room(40_000_000, 1)

pub data Anchor { key id: Text, title: Text, year: Int, part: Part? }

// What she can date a memory from, and whom she can choose to read it.
pub data Choices { birth_year: Int, anchors: List<Anchor>, relatives: List<family.Person> }

export query choices(user: User, db: State) -> Choices {
  author = access.storyteller(db, user)
  Choices {
    birth_year: author.memoir.birth_year,
    anchors: anchors(author.memories(db)),
    relatives: family.people(db, author, :member),
  }
}

fn anchors(take memories: List<DatedMemory>) -> List<Anchor> {
  books.in_life_order(memories).map(dated => Anchor {
    id: dated.id,
    title: dated.memory.title,
    year: dated.date.year,
    part: dated.date.part,
  })
}

// ## A new memory

// Returns the new memory's id. `question_id` is the question that it answers, if any.
export mutation write(
  user: User,
  edit db: State,
  edit tx: Tx,
  question_id: Text?,
  details: Details,
) -> Text {
  claim if succeeds { is_saved_as(db, user.id, result, details) }
  claim if succeeds and saved_memory(db, user.id, result)?.question_id is some(answered) {
    question_id == answered and access.saved_question(db, user.id, answered)?.settled_at is not none
  }

  // It goes last among those of its date.
  claim if succeeds and saved_date(db, user.id, result) is some(new) {
    every other: Text {
      if saved_date(old db, user.id, other) is some(was) and was.date() == new.date() {
        was.order() < new.order()
      }
    }
  }

  // It takes no other memory's place, and every other has the words, readers and date that it had.
  claim if succeeds { (old db).memories.row((user.id, result)) is none }
  claim if succeeds { kept.other_memories(old db, db, user.id, result) }
  claim if succeeds { kept.other_dates(old db, db, user.id, result) }
  claim if succeeds { kept.other_questions(old db, db, user.id, question_id) }
  claim if succeeds { kept.only_settles(old db, db, user.id) }

  author = access.storyteller(db, user)
  if db.memories.count_under(author.id) >= max_memories {
    fail calls.invalid("A memoir holds {max_memories.with_commas()} memories, and yours is full.")
  }

  check_room(db, author, details.text.size)
  id = tx.new_id()
  dating = dates.to_dating(details.given())
  timeline = author.timeline(db).with_new(id, dating, calendar.today(tx.now)) catch refusal {
    fail dates.explain(refusal, named => if named == id {
      details.title
    } else {
      author.memory(db, named).memory.title
    })
  }

  memory = Memory {
    title: details.title,
    text: details.text,
    readers: ticks.check_readers(db, author, details.readers),
    written_at: tx.now,
    question_id: prompts.note_memory(edit db, author, question_id, tx.now),
  }

  spec written = memory
  db.insert_memory(author.id, id, memory)
  db.put_timeline(author.id, timeline)
  reminders.postpone(edit db, author.id, tx.now)
  prove saved_memory(db, author.id, id) == written
  prove saved_date(db, author.id, id)?.dating == dating
  prove db.timelines.differs_only_at((old db).timelines, author.id)
  prove every other: Text {
    other == id or saved_date(db, author.id, other) == saved_date(old db, author.id, other)
  }

  id
}

// ## A saved memory

pub data Saved { key id: Text, details: Details }

// A memory that's dated from the open one, directly or through others. Its `depth` is more than
// that of the one that it counts from.
pub data Follower { key id: Text, title: Text, year: Int, part: Part?, given: Given, depth: Int }

pub data Opened {
  saved: Saved,
  year: Int,
  written_at: Moment,
  followers: List<Follower>,
  fresh_ticks: List<Tick>,
}

fn details_of(dated: DatedMemory) -> Details {
  Memory { title, text, readers, .. } = dated.memory
  Given { when, unit, part } = dates.to_given(dated.date.dating)
  Details { title, text, when, unit, part, readers }
}

export query open(user: User, db: State, id: Text) -> Opened {
  claim if succeeds {
    result.saved.id == id and is_saved_as(db, user.id, id, result.saved.details)
  }

  author = access.storyteller(db, user)
  (dated, timeline) = (author.memory(db, id), author.timeline(db))
  followers = author.memories(db).filter(it => it.id != id and timeline.moves_with(it.id, id))
  Opened {
    saved: Saved { id, details: details_of(dated) },
    year: dated.date.year,
    written_at: dated.memory.written_at,
    followers: books.in_life_order(followers).map(it => Follower {
      id: it.id,
      title: it.memory.title,
      year: it.date.year,
      part: it.date.part,
      given: dates.to_given(it.date.dating),
      depth: it.date.depth,
    }),
    fresh_ticks: ticks.fresh_for(db, author, dated.memory),
  }
}

export mutation correct(
  user: User,
  edit db: State,
  edit tx: Tx,
  id: Text,
  change: Edit<Details>,
) -> Details {
  spec given = change.stand_in().now
  claim if succeeds { is_saved_as(db, user.id, id, given) }

  // The form goes on from the reply, so that has to be exact too.
  claim if succeeds { is_saved_as(db, user.id, id, result) }

  // A form that's out of date is refused.
  claim if succeeds { is_saved_as(old db, user.id, id, change.stand_in().was) }

  claim if succeeds { ticks.only_gains_by(old db, db, user.id, id, given.ticks) }
  claim if succeeds { keeps_the_rest(old db, db, user.id, id) }
  claim if succeeds { moves_its_followers(old db, db, user.id, id) }

  author = access.storyteller(db, user)
  dated = author.memory(db, id)
  details = change.over(details_of(dated))
  ticks.check_fresh(db, author, dated.memory, details.readers, details.ticks)
  check_room(db, author, details.text.size - dated.memory.text.size)
  readers = ticks.check_readers(db, author, details.readers)
  memory = Memory { ..dated.memory, title: details.title, text: details.text, readers }
  ticks.replace_memory(edit db, author, id, dated.memory, memory)

  dating = dates.to_dating(details.given())
  if dating != dated.date.dating {
    timeline = author.timeline(db)
        .with_correction(id, dating, calendar.today(tx.now)) catch refusal {
      fail dates.explain(refusal, named => author.memory(db, named).memory.title)
    }

    db.put_timeline(author.id, timeline)
  }

  details_of(author.memory(db, id))
}

export mutation delete(user: User, edit db: State, seen: Seen<Saved>) {
  claim if succeeds { db.memories.row((user.id, seen.value.id)) is none }
  claim kept.other_memories(old db, db, user.id, seen.value.id)

  // Every other memory keeps its date and its place. Only one that was dated from this one is dated
  // anew, so the rest still move with a later correction.
  claim every other: Text {
    if succeeds and other != seen.value.id and saved_date(old db, user.id, other) is some(was) {
      saved_date(db, user.id, other) is some(now)
        and now.date() == was.date()
        and now.order() == was.order()
        and if was.dating.anchor() == seen.value.id {
          now.dating is :in_year(_) | :in_part(_, _)
        } else {
          now.dating == was.dating
        }
    }
  }

  author = access.storyteller(db, user)
  id = seen.value.id
  seen.check_unchanged(Saved { id, details: details_of(author.memory(db, id)) })
  db.put_timeline(author.id, author.timeline(db).without(id))
  db.remove_memory(author.id, id)
}

// Swaps two memories that she saw next to each other, `first` and then `second`.
export mutation swap(user: User, edit db: State, first: Text, second: Text) {
  spec was = access.saved_timeline(old db, user.id)
  claim succeeds
    == ((old db).memoirs.row(user.id) is not none
      and was is some(it)
      and it.can_swap(first, second))
  claim if succeeds {
    was is some(before)
      and access.saved_timeline(db, user.id) is some(after)
      and is_swapped(before, after, first, second)
  }

  // It isn't writing, so it leaves alone all that a prompt, a reminder or a newest memory goes by.
  claim kept.all_but_timeline(old db, db, user.id)

  author = access.storyteller(db, user)
  timeline = author.timeline(db)
  if not timeline.can_swap(first, second) {
    fail calls.invalid("Your book has changed, so nothing was moved. This is its present order.")
  }

  db.put_timeline(author.id, timeline.with_swap(first, second))
}

// ## For the claims

// Whether the saved memory has just the words, the date and the readers that she gave.
spec fn is_saved_as(db: State, memoir_id: Str, id: Str, details: Details) -> Bool {
  saved_memory(db, memoir_id, id) is some(memory)
    and memory.title == details.title
    and memory.text == details.text
    and (every reader: Text { memory.readers.has(reader) == details.readers.has(reader) })
    and saved_date(db, memoir_id, id) is some(date)
    and dates.means(
      Given { when: details.when, unit: details.unit, part: details.part },
      date.dating,
    )
}

// After a correction, the memory answers the same question, and the others are as they were.
spec fn keeps_the_rest(before: State, after: State, memoir_id: Text, id: Text) -> Bool {
  kept.other_memories(before, after, memoir_id, id)
    and saved_memory(before, memoir_id, id) is some(was)
    and saved_memory(after, memoir_id, id) is some(now)
    and (now.written_at, now.question_id) == (was.written_at, was.question_id)
    and every key: (Text, Text) {
      (key.0 == memoir_id and saved_date(before, key.0, key.1) is not none)
        or saved_date(after, key.0, key.1) == saved_date(before, key.0, key.1)
    }
}

// Every other memory is still dated as she said, and so agrees with its anchor's new date. None
// moves unless it's dated from this one, and one whose date comes out different goes last among its
// new date's.
spec fn moves_its_followers(before: State, after: State, memoir_id: Text, id: Text) -> Bool {
  was = access.saved_timeline(before, memoir_id) else return false
  now = access.saved_timeline(after, memoir_id) else return false
  has_arrivals_last(was, now) and every other, entry in was.entries {
    now.entries.get(other) is some(date)
      and (other == id or date.dating == entry.dating)
      and (was.moves_with(other, id) or date == entry)
  }
}
