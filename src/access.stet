// Who may see what. Queries and mutations get their rows from these functions, and don't test the
// user themselves.
import calls
import server/backend { User }
import server/private_rows { Private, Reader }
import ../share/subjects { Subject }
import ../share/years { Year }
import ./plain_book { Edition }
import ./state { Membership, Memoir, Memory, Question, Standing, State }
import ./timeline { Entry, Timeline }

// Whoever may read a memory may also read the question that it answers.
pub data DatedMemory { id: Text, memory: Memory, date: Entry, question: Question? }

// ## The storyteller

// A caller who has a memoir, and is working on it. Only this module can make one.
pub check Storyteller { pub readonly id: Text, pub readonly memoir: Memoir, reader: Reader }
  where reader.owner == id

pub fn storyteller(db: State, user: User) -> Storyteller {
  claim if succeeds {
    result.id == user.id and db.memoirs.row(user.id) == result.memoir
  }

  memoir = db.memoirs.get(user.id) else fail calls.not_found("You haven't started a memoir.")
  Storyteller { id: user.id, memoir, reader: private_rows.read_as(user.id) }
}

pub fn has_memoir(db: State, user: User) -> Bool { db.memoirs.has(user.id) }

// Everyone who has ever asked to join her family, by id.
pub fn Storyteller.memberships(self, db: State) -> Map<Text, Membership> {
  Map.of(db.memberships.all().under(@id).to_list(), ((key, row)) => (key.1, row))
}

pub fn Storyteller.membership(self, db: State, person_id: Str) -> Membership {
  db.memberships.get((@id, person_id))
    else fail calls.not_found("That person hasn't asked to join your family.")
}

pub fn Storyteller.has_relative(self, db: State, person_id: Str) -> Bool {
  db.memberships.get((@id, person_id))?.standing == :member
}

pub fn Storyteller.unticks(self, db: State, person_id: Str) -> Size {
  db.unticks.get((@id, person_id)) else 0
}

pub fn Storyteller.asker_email(self, db: State, question: Question) -> Text {
  db.memberships.get((@id, question.asker_id))?.email else panic("an asker was in the family")
}

pub fn Storyteller.timeline(self, db: State) -> Timeline { timeline_for(db, @reader) }

pub fn Storyteller.memories(self, db: State) -> List<DatedMemory> { memories_for(db, @reader) }

pub fn Storyteller.memory(self, db: State, id: Str) -> DatedMemory {
  claim if succeeds {
    saved_memory(db, @id, id) == result.memory and saved_date(db, @id, id) == result.date
  }

  stored = db.memories.get((@id, id)) else fail calls.not_found("That memory has been deleted.")
  open_memory(db, @reader, id, stored, @timeline(db))
}

pub fn Storyteller.questions(self, db: State) -> List<(Text, Question)> {
  questions_for(db, @reader)
}

pub fn Storyteller.question(self, db: State, id: Str) -> Question? { question_for(db, @reader, id) }

// ## A relative

// A caller who is in the family of this memoir's storyteller. The Reader stays in this module, so
// all that a relative's queries can get is what the methods below return.
pub check Relative { pub readonly id: Text, pub readonly memoir: Memoir, reader: Reader }

pub fn relative(db: State, user: User, memoir_id: Str) -> Relative {
  claim if succeeds {
    result.id == user.id
      and result.reader.owner == memoir_id
      and db.memoirs.row(memoir_id) == result.memoir
      and db.memberships.row((memoir_id, user.id))?.standing == :member
  }

  if own_standing(db, user, memoir_id) != :member {
    fail calls.not_found("There's no book for you here.")
  }

  memoir = db.memoirs.get(memoir_id) else panic("a family belongs to a memoir")
  Relative { id: user.id, memoir, reader: private_rows.read_as(memoir_id) }
}

pub fn Relative.memoir_id(self) -> Str { @reader.owner }

pub fn Relative.is_stopped(self, db: State) -> Bool {
  db.memberships.get((@reader.owner, @id))?.is_stopped == true
}

pub fn Relative.memories(self, db: State) -> List<DatedMemory> {
  claim every dated in result { is_saved(db, @reader.owner, dated) }
  claim every id: Text {
    result.any(dated => dated.id == id) == is_chosen(db, @reader.owner, id, @id)
  }

  claim are_in_written_order(result)

  // Even opening a hidden memory and dropping it takes time, which a relative can measure.
  claim before open_memory(_, reader, _, stored, _) {
    if stored.read(reader) is some(memory) { memory.readers.has(@id) }
  }

  rows = db.memories.all_with_key(it => it.reader, (@reader.owner, @id)).to_list()
  prove every (key, stored) in rows { key.0 == @reader.owner and db.memories.row(key) == stored }
  prove every (_, stored) in rows {
    if stored.read(@reader) is some(memory) { memory.readers.has(@id) }
  }

  prove every id: Text {
    if is_chosen(db, @reader.owner, id, @id)
        and db.memories.row((@reader.owner, id)) is some(stored) {
      rows.has(((@reader.owner, id), stored))
    }
  }

  dates = timeline_for(db, @reader)
  rows.map(((key, stored)) => open_memory(db, @reader, key.1, stored, dates))
}

// Gives the year of each of their memories. An open screen asks every few seconds, so this doesn't
// copy their words.
pub fn Relative.years(self, db: State) -> List<Year> {
  spec edition = Edition { memoir_id: @reader.owner, reader_id: @id }
  claim edition.has_years(db, result)

  keys = db.memories.all_with_key(it => it.reader, (@reader.owner, @id)).keys()
  dates = timeline_for(db, @reader)
  years = keys.map(key => {
    is_hers = db.memories.read(key, stored => stored.read(@reader) is not none)
    if is_hers != true { panic("a memory belongs to its storyteller") }
    dates.entry(key.1).year
  })

  spec ids = keys.map(key => key.1)
  prove every key in keys { key.0 == @reader.owner and edition.has(db, key.1) }
  prove every id: Text {
    if edition.has(db, id) { keys.has((@reader.owner, id)) }
  }

  prove edition.was_written_as(db, ids) and edition.are_dated(db, ids, years)
  years
}

// A relative sees only the questions that they asked.
pub fn Relative.questions(self, db: State) -> List<(Text, Question)> {
  questions_for(db, @reader).filter(((_, question)) => question.asker_id == @id)
}

pub fn Relative.question(self, db: State, id: Str) -> Question {
  if question_for(db, @reader, id) is some(question) and question.asker_id == @id {
    return question
  }

  fail calls.not_found("That question has been taken back.")
}

// ## Whoever has her link

// A memoir's id can't be guessed, and all that it opens is her name.
pub fn invited_by(db: State, memoir_id: Str) -> Text {
  if not db.memoirs.has(memoir_id) { fail calls.not_found("That link doesn't lead to a memoir.") }
  db.names.get(memoir_id) else ""
}

pub fn own_standing(db: State, user: User, memoir_id: Str) -> Standing? {
  db.memberships.get((memoir_id, user.id))?.standing
}

// Lists the memoirs in whose families the user has this standing.
pub fn families(db: State, user: User, standing: Standing) -> List<Text> {
  claim every id: Text {
    result.has(id) == (db.memberships.row((id, user.id))?.standing == standing)
  }

  rows = db.memberships.all_with_key(it => it.person, user.id).to_list()

  prove every id: Text {
    if db.memberships.row((id, user.id)) is some(row) { rows.has(((id, user.id), row)) }
  }

  rows.filter(((_, row)) => row.standing == standing).map(((key, _)) => key.0)
}

// ## Looking inside private rows

fn timeline_for(db: State, reader: Reader) -> Timeline {
  claim identical(result, saved_timeline(db, reader.owner) else Timeline {})

  stored = db.timelines.get(reader.owner) else return Timeline {}
  stored.read(reader) else panic("a timeline belongs to its storyteller")
}

// Lists all of a memoir's memories, in the order that they were written.
fn memories_for(db: State, reader: Reader) -> List<DatedMemory> {
  claim every dated in result { is_saved(db, reader.owner, dated) }
  claim every id: Text {
    if saved_memory(db, reader.owner, id) is not none {
      any dated in result { dated.id == id }
    }
  }

  claim are_in_written_order(result)

  dates = timeline_for(db, reader)
  db.memories.all()
    .under(reader.owner)
    .to_list()
    .map(((key, stored)) => open_memory(db, reader, key.1, stored, dates))
}

fn open_memory(
  db: State,
  reader: Reader,
  id: Str,
  stored: Private<Memory>,
  dates: Timeline,
) -> DatedMemory {
  memory = stored.read(reader) else panic("a memory belongs to its storyteller")
  question = if memory.question_id is some(question_id) {
    question_for(db, reader, question_id)
  } else {
    none
  }

  DatedMemory { id, memory, date: dates.entry(id), question }
}

fn question_for(db: State, reader: Reader, id: Str) -> Question? {
  (try db.questions.get((reader.owner, id))).read(reader)
}

// Lists all of a memoir's questions with their ids, in no particular order.
fn questions_for(db: State, reader: Reader) -> List<(Text, Question)> {
  claim every (id, question) in result { saved_question(db, reader.owner, id) == question }
  claim every id: Text {
    if saved_question(db, reader.owner, id) is some(question) { result.has((id, question)) }
  }

  db.questions.all().under(reader.owner).to_list().map(((key, stored)) => {
    (key.1, stored.read(reader) else panic("a question belongs to its storyteller"))
  })
}

// Claims read what's saved through these, which are never run.
pub spec fn saved_memory(db: State, memoir_id: Str, id: Str) -> Memory? {
  (try db.memories.row((memoir_id, id))).read(private_rows.read_as(memoir_id))
}

pub spec fn saved_timeline(db: State, memoir_id: Str) -> Timeline? {
  (try db.timelines.row(memoir_id)).read(private_rows.read_as(memoir_id))
}

pub spec fn saved_date(db: State, memoir_id: Str, id: Str) -> Entry? {
  (try saved_timeline(db, memoir_id)).entries.get(id)
}

pub spec fn saved_question(db: State, memoir_id: Str, id: Str) -> Question? {
  (try db.questions.row((memoir_id, id))).read(private_rows.read_as(memoir_id))
}

pub spec fn is_chosen(db: State, memoir_id: Str, id: Str, reader_id: Str) -> Bool {
  saved_memory(db, memoir_id, id) is some(memory) and memory.readers.has(reader_id)
}

pub spec fn has_closed(db: State, memoir_id: Str, subject: Subject) -> Bool {
  db.memoirs.row(memoir_id) is some(memoir) and memoir.closed.has(subject)
}

pub spec fn has_stopped(db: State, memoir_id: Str, person_id: Str) -> Bool {
  db.memberships.row((memoir_id, person_id))?.is_stopped == true
}

// Nobody whose questions are stopped has one waiting. `State.rules` proves that no change breaks
// this, and it's true of data from before there were stops.
pub spec fn stops_hold(db: State) -> Bool {
  every key: (Text, Text) {
    if saved_question(db, key.0, key.1) is some(question)
        and has_stopped(db, key.0, question.asker_id) {
      question.settled_at is not none or has_closed(db, key.0, question.subject)
    }
  }
}

pub spec fn is_saved(db: State, memoir_id: Str, dated: DatedMemory) -> Bool {
  saved_memory(db, memoir_id, dated.id) == dated.memory
    and saved_date(db, memoir_id, dated.id) == dated.date
    and if dated.memory.question_id is some(id) {
      dated.question == saved_question(db, memoir_id, id)
    } else {
      dated.question is none
    }
}

pub spec fn are_in_written_order(memories: [DatedMemory]) -> Bool {
  every j in 0..memories.size {
    every i in 0..j { memories[i].id < memories[j].id }
  }
}
