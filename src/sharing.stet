// Choosing readers, and going through the memories for one relative, as for someone new.
import calls { Seen }
import server/backend { User }
import server/private_rows { Private }
import ./access { DatedMemory, Storyteller }
import ./account
import ./family
import ./state { Memory, State }

// `others` names its other readers.
pub data Row { key id: Text, title: Text, year: Int, is_chosen: Bool, others: List<Text> }

// `missed` has the ids of the memories that everyone in the family can read but this relative.
pub data Selection { name: Text, rows: List<Row>, missed: List<Text> }

export query for_relative(user: User, db: State, person_id: Text) -> Selection {
  author = access.storyteller(db, user)
  members = family.people(db, author, :member)
  relative = members.first_where(person => person.id == person_id)
    else fail calls.not_found("That person isn't in your family.")

  rows = author.memories(db).map(dated => Row {
    id: dated.id,
    title: dated.memory.title,
    year: dated.date.year,
    is_chosen: dated.memory.readers.has(person_id),
    others: family.labels(members, dated.memory.readers.filter(id => id != person_id)),
  })

  Selection {
    name: relative.label,
    rows: rows.sorted_by(row => row.year),
    missed: missed_by(db, author, person_id),
  }
}

fn missed_by(db: State, author: Storyteller, person_id: Str) -> List<Text> {
  others = family.people(db, author, :member).filter(person => person.id != person_id)

  // In a family of one, "everyone else" would take in the memories that she keeps to herself.
  if others.is_empty() { return [] }
  author.memories(db)
    .filter(dated => not dated.memory.readers.has(person_id))
    .filter(dated => others.all(person => dated.memory.readers.has(person.id)))
    .map(dated => dated.id)
}

export mutation choose(user: User, edit db: State, id: Text, person_id: Text, may_read: Bool) {
  author = access.storyteller(db, user)
  set_reader(edit db, author, id, person_id, may_read)
}

// Gives a relative the memories that they've missed, if those are still the ones that she saw.
export mutation catch_up(user: User, edit db: State, person_id: Text, missed: Seen<List<Text>>) {
  author = access.storyteller(db, user)
  ids = missed_by(db, author, person_id)
  missed.check_unchanged(ids)
  for id in ids {
    invariant changed_only_hers(old db, db, author.id)

    set_reader(edit db, author, id, person_id, true)
  }
}

fn set_reader(edit db: State, author: Storyteller, id: Str, person_id: Str, may_read: Bool) {
  memory = author.memory(db, id).memory
  var chosen = memory.readers.filter(reader => reader != person_id)
  if may_read { chosen.push(person_id) }
  readers = check_readers(db, author, chosen)
  db.memories.put((author.id, id), Private(author.id, Memory { ..memory, readers }))
}

// Returns each of them once, in a fixed order.
pub fn check_readers(db: State, author: Storyteller, chosen: [Text]) -> List<Text> {
  claim if succeeds {
    every id: Text { result.has(id) == chosen.has(id) }
  }

  members = family.people(db, author, :member).map(person => person.id)
  if not chosen.all(id => members.has(id)) {
    fail calls.invalid("One of the readers you chose is no longer in your family.")
  }

  members.filter(id => chosen.has(id)).sorted()
}

pub fn remove_reader(edit db: State, author: Storyteller, reader_id: Str) {
  for dated in author.memories(db) {
    invariant changed_only_hers(old db, db, author.id)

    if not dated.memory.readers.has(reader_id) { continue }
    readers = dated.memory.readers.filter(id => id != reader_id)
    db.memories.put((author.id, dated.id), Private(author.id, Memory { ..dated.memory, readers }))
  }
}

spec fn changed_only_hers(before: State, after: State, author_id: Str) -> Bool {
  every key: (Text, Text) {
    after.memories.row(key) == before.memories.row(key)
      or (key.0 == author_id and after.memories.row(key)?.owner == author_id)
  }
}
