// Memories in the order that they were lived.
import server/backend { User }
import ../share/months { Part }
import ../share/subjects { Subject }
import ./access { DatedMemory, is_chosen }
import ./account
import ./family
import ./plain_book { Edition }
import ./questions
import ./state { Memoir, State }
import ./timeline { Dating }

// `counted_from` is a phrase such as "2 years after “The move”".
pub data Page {
  title: Text,
  text: Text,
  year: Int,
  part: Part?,
  counted_from: Text?,
  asked: AnsweredQuestion?,
}

pub data AnsweredQuestion { asker: Text, subject: Subject, text: Text }

// ## The storyteller's own book

// `readers` has positions in the book's `relatives`, which names everyone in the family.
pub data OwnPage { key id: Text, page: Page, readers: List<Int> }
pub data OwnBook { storyteller: Text, birth_year: Int, relatives: List<Text>, pages: List<OwnPage> }

export query mine(user: User, db: State) -> OwnBook {
  claim if succeeds {
    every own in result.pages {
      if own.page.asked is some(shown) { not access.has_closed(db, user.id, shown.subject) }
    }
  }

  spec edition = Edition { memoir_id: user.id, reader_id: none }
  claim if succeeds { edition.is_listed_by(db, result.pages.map(own => own.id)) }
  claim if succeeds {
    every own in result.pages { edition.page(db, own.id) == own.page }
  }

  author = access.storyteller(db, user)
  memories = in_life_order(author.memories(db))
  prove every dated in memories { access.is_saved(db, user.id, dated) }
  prove edition.is_listed_by(db, memories.map(dated => dated.id))
  members = family.people(db, author, :member)
  OwnBook {
    storyteller: account.name_of(db, author.id),
    birth_year: author.memoir.birth_year,
    relatives: members.map(person => person.label),
    pages: memories.map(dated => OwnPage {
      id: dated.id,
      page: page_for(db, author.memoir, dated, memories),
      readers: family.positions(members, dated.memory.readers),
    }),
  }
}

// ## A relative's book

// This has no ids, since their gaps would show that other memories exist. `latest` is the position
// of the one that was written last.
pub data Book { storyteller: Text, birth_year: Int, pages: List<Page>, latest: Int? }

export query read(user: User, db: State, memoir_id: Text) -> Book {
  claim if succeeds {
    db.memberships.row((memoir_id, user.id))?.standing == :member
  }

  // It has each memory that was chosen for this reader, once, and no others. Nothing on a page
  // comes from anywhere else.
  spec edition = Edition { memoir_id, reader_id: user.id }
  claim if succeeds { edition.is_printed_as(db, result) }

  // No date comes after a later one. Unlike the claim above, this doesn't rest on `Entry.order`.
  claim if succeeds {
    every i in 1..result.pages.size { not is_later(result.pages[i - 1], result.pages[i]) }
  }

  claim if succeeds {
    every page in result.pages {
      if page.asked is some(shown) { not access.has_closed(db, memoir_id, shown.subject) }
    }
  }

  reader = access.relative(db, user, memoir_id)
  memories = in_life_order(reader.memories(db))
  book = Book {
    storyteller: account.name_of(db, memoir_id),
    birth_year: reader.memoir.birth_year,
    pages: memories.map(dated => page_for(db, reader.memoir, dated, memories)),
    latest: latest_position(memories),
  }

  spec listed = memories.map(dated => dated.id)
  prove every dated in memories { access.is_saved(db, memoir_id, dated) }
  prove every id: Text {
    memories.any(dated => dated.id == id) == is_chosen(db, memoir_id, id, user.id)
  }

  prove every dated in memories { listed.has(dated.id) }
  prove every id: Text { listed.has(id) == edition.has(db, id) }
  prove every i in 0..listed.size {
    edition.place(db, listed[i]) == (memories[i].date.order(), memories[i].id)
  }

  prove edition.is_listed_by(db, listed)
  prove every dated in memories {
    page_for(db, reader.memoir, dated, memories) == edition.page(db, dated.id)
  }

  prove edition.is_printed_from(db, listed, book)
  book
}

spec fn is_later(page: Page, other: Page) -> Bool {
  (page.year, months.place_in_year(page.part)) > (other.year, months.place_in_year(other.part))
}

// Ids sort in the order that the memories were written.
fn latest_position(memories: [DatedMemory]) -> Int? {
  claim plain_book.is_latest(result, memories.map(dated => dated.id))

  latest = try memories.max_by(dated => copy dated.id)
  memories.find_where(dated => dated.id == latest.id)
}

pub data Cover { key memoir_id: Text, storyteller: Text, memory_count: Int, latest_title: Text? }

// `asked` names the storytellers who have yet to decide about the user.
pub data Shelf { books: List<Cover>, asked: List<Text> }

export query shelf(user: User, db: State) -> Shelf {
  claim succeeds and every cover in result.books { is_cover_for(cover, db, user.id) }

  claim every id: Text {
    if succeeds and db.memberships.row((id, user.id))?.standing == :member {
      any cover in result.books { cover.memoir_id == id }
    }
  }

  Shelf {
    books: covers(db, user).sorted_by(cover => copy cover.storyteller),
    asked: access.families(db, user, :asking).map(memoir_id => account.name_of(db, memoir_id)),
  }
}

pub fn covers(db: State, user: User) -> List<Cover> {
  claim succeeds and result.map(cover => cover.memoir_id) == access.families(db, user, :member)
  claim succeeds and every cover in result { is_cover_for(cover, db, user.id) }

  access.families(db, user, :member).map(memoir_id => cover_for(db, user, memoir_id))
}

fn cover_for(db: State, user: User, memoir_id: Text) -> Cover {
  claim succeeds == (db.memberships.row((memoir_id, user.id))?.standing == :member)
  claim if succeeds {
    result.memoir_id == memoir_id and is_cover_for(result, db, user.id)
  }

  memories = access.relative(db, user, memoir_id).memories(db)
  spec edition = Edition { memoir_id, reader_id: user.id }
  prove edition.was_written_as(db, memories.map(dated => dated.id))
  Cover {
    memoir_id,
    storyteller: account.name_of(db, memoir_id),
    memory_count: memories.size,
    latest_title: memories.last()?.memory.title,
  }
}

// A cover counts just the reader's memories, and names the last of those to be written.
pub spec fn is_cover_for(cover: Cover, db: State, reader_id: Text) -> Bool {
  db.memberships.row((cover.memoir_id, reader_id))?.standing == :member
    and cover.storyteller == (db.names.row(cover.memoir_id) else "")
    and any ids: List<Text> {
      Edition { memoir_id: cover.memoir_id, reader_id }.was_written_as(db, ids)
        and cover.memory_count == ids.size
        and if ids.last() is some(id) {
          cover.latest_title == access.saved_memory(db, cover.memoir_id, id)?.title
        } else {
          cover.latest_title is none
        }
    }
}

// ## Pages

// The sort is stable, so memories that tie stay in the order that they were written.
pub fn in_life_order(take memories: List<DatedMemory>) -> List<DatedMemory> {
  claim if access.are_in_written_order(old memories) {
    every j in 0..result.size {
      every i in 0..j {
        (result[i].date.order(), result[i].id) < (result[j].date.order(), result[j].id)
      }
    }
  }

  memories.sort_by(dated => dated.date.order())
  memories
}

fn page_for(db: State, memoir: Memoir, dated: DatedMemory, book: [DatedMemory]) -> Page {
  Page {
    title: dated.memory.title,
    text: dated.memory.text,
    year: dated.date.year,
    part: dated.date.part,
    counted_from: counted_from(dated, book),
    asked: asked(db, memoir, dated),
  }
}

// Once a subject is closed, its questions go from the books too, where she'd come across them.
fn asked(db: State, memoir: Memoir, dated: DatedMemory) -> AnsweredQuestion? {
  question = try dated.question
  if memoir.closed.has(question.subject) { return none }
  asker = questions.asker_name(db, question)
  AnsweredQuestion { asker, subject: question.subject, text: question.text }
}

// An anchor is only named if it's in the same book, since its title is as private as its text.
fn counted_from(dated: DatedMemory, book: [DatedMemory]) -> Text? {
  anchor = try dated.date.dating.anchor()
  distance_from((try book.first_where(other => other.id == anchor)).memory.title, dated.date.dating)
}

// This is none for a date that's given outright.
pub fn distance_from(title: Str, dating: Dating) -> Text? {
  (count, unit): (Int, Str) = match dating {
    :in_year(_) | :in_part(_, _) => return none
    :relative(offset) => (offset.years, "year")
    :in_months(offset) => (offset.months, "month")
  }

  if count == 0 { return "the same {unit} as “{title}”" }
  direction = if count > 0 { "after" } else { "before" }
  "{count.abs().with_noun(unit, "{unit}s")} {direction} “{title}”"
}
