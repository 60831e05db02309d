// What a book should hold, worked out straight from the saved rows. The claims on the books use
// this, and it's never run.
import ../share/years { Year }
import ./access { has_closed, saved_date, saved_memory, saved_question }
import ./books { AnsweredQuestion, Book, Page }
import ./state { State }

// One person's copy of a memoir. The storyteller's has no `reader_id`, and has every memory.
pub data Edition { memoir_id: Text, reader_id: Text? }

pub spec fn Edition.has(self, db: State, id: Text) -> Bool {
  saved_memory(db, @memoir_id, id) is some(memory)
    and if @reader_id is some(reader) { memory.readers.has(reader) }
}

// Whether these are the ids of just its memories, once each and in life order.
pub spec fn Edition.is_listed_by(self, db: State, ids: [Text]) -> Bool {
  (every id: Text { ids.has(id) == @has(db, id) }) and every j in 0..ids.size {
    every i in 0..j { @place(db, ids[i]) < @place(db, ids[j]) }
  }
}

// The same, but in the order that they were written.
pub spec fn Edition.was_written_as(self, db: State, ids: [Text]) -> Bool {
  (every id: Text { ids.has(id) == @has(db, id) }) and every j in 0..ids.size {
    every i in 0..j { ids[i] < ids[j] }
  }
}

// Whether that's the year of each of its memories, in the order that they were written.
pub spec fn Edition.has_years(self, db: State, years: [Year]) -> Bool {
  any ids: List<Text> { @was_written_as(db, ids) and @are_dated(db, ids, years) }
}

pub spec fn Edition.are_dated(self, db: State, ids: [Text], years: [Year]) -> Bool {
  years.size == ids.size
    and every i in 0..ids.size { saved_date(db, @memoir_id, ids[i])?.year == years[i] }
}

// Memories go by date, and then in her order. It's the same in every edition.
pub spec fn Edition.place(self, db: State, id: Text) -> ((Int, Int, Int), Text) {
  (saved_date(db, @memoir_id, id)?.order() else (0, 0, 0), id)
}

pub spec fn Edition.is_printed_as(self, db: State, book: Book) -> Bool {
  any ids: List<Text> { @is_listed_by(db, ids) and @is_printed_from(db, ids, book) }
}

pub spec fn Edition.is_printed_from(self, db: State, ids: [Text], book: Book) -> Bool {
  book.storyteller == (db.names.row(@memoir_id) else "")
    and db.memoirs.row(@memoir_id)?.birth_year == book.birth_year
    and book.pages.size == ids.size
    and (every i in 0..ids.size { @page(db, ids[i]) == book.pages[i] })
    and is_latest(book.latest, ids)
}

// Whether that's the position of the one that was written last.
pub spec fn is_latest(position: Int?, ids: [Text]) -> Bool {
  at = position else return ids.is_empty()
  0 <= at < ids.size and every id in ids { id <= ids[at] }
}

pub spec fn Edition.page(self, db: State, id: Text) -> Page? {
  memory = try saved_memory(db, @memoir_id, id)
  date = try saved_date(db, @memoir_id, id)
  Page {
    title: memory.title,
    text: memory.text,
    year: date.year,
    part: date.part,
    counted_from: @counted_from(db, id),
    asked: @asked(db, id),
  }
}

// It names the memory that a date is counted from only if it has that one too.
pub spec fn Edition.counted_from(self, db: State, id: Text) -> Text? {
  dating = (try saved_date(db, @memoir_id, id)).dating
  anchor = try dating.anchor()
  if not @has(db, anchor) { return none }
  books.distance_from((try saved_memory(db, @memoir_id, anchor)).title, dating)
}

// It has the question that a memory answers, unless that's on a closed subject.
pub spec fn Edition.asked(self, db: State, id: Text) -> AnsweredQuestion? {
  question_id = try (try saved_memory(db, @memoir_id, id)).question_id
  question = try saved_question(db, @memoir_id, question_id)
  if has_closed(db, @memoir_id, question.subject) { return none }
  asker = question.signed else db.names.row(question.asker_id) else ""
  AnsweredQuestion { asker, subject: question.subject, text: question.text }
}

// Whether each of these memories answers the question that's at the same position, or none.
pub spec fn Edition.answers(self, db: State, ids: [Text], question_ids: [Text?]) -> Bool {
  question_ids.size == ids.size and every i in 0..ids.size {
    saved_memory(db, @memoir_id, ids[i]) is some(memory) and memory.question_id == question_ids[i]
  }
}
