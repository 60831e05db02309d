// Choosing readers, and going through the memories for one relative, as for someone new.
import calls { Seen }
import server/backend { User }
import ../share/months { Part }
import ./access { DatedMemory, is_chosen, Storyteller }
import ./account
import ./addresses { Spelled }
import ./books
import ./family
import ./kept
import ./state { Memory, State }
import ./ticks

// `others` gives its other readers, by their positions in the selection's `relatives`.
pub data Row {
  key id: Text,
  title: Text,
  year: Int,
  part: Part?,
  is_chosen: Bool,
  others: List<Int>,
}

// `missed` has the ids of the memories that everyone in the family can read but this relative.
pub data Selection {
  name: Text,
  email: Spelled,
  relatives: List<Text>,
  rows: List<Row>,
  missed: List<Text>,
}

export query for_relative(user: User, db: State, person_id: Text) -> Selection {
  // She has a box for every memory, which is ticked if and only if they can read it.
  claim if succeeds {
    every row in result.rows {
      access.saved_memory(db, user.id, row.id)?.title == row.title
        and row.is_chosen == is_chosen(db, user.id, row.id, person_id)
    }
  }

  claim every id: Text {
    if succeeds and access.saved_memory(db, user.id, id) is not none {
      any row in result.rows { row.id == id }
    }
  }

  author = access.storyteller(db, user)
  members = family.people(db, author, :member)
  relative = members.first_where(person => person.id == person_id)
    else fail calls.not_found("That person isn't in your family.")

  rows = books.in_life_order(author.memories(db)).map(dated => Row {
    id: dated.id,
    title: dated.memory.title,
    year: dated.date.year,
    part: dated.date.part,
    is_chosen: dated.memory.readers.has(person_id),
    others: family.positions(members, dated.memory.readers.filter(id => id != person_id)),
  })

  Selection {
    name: relative.label,
    email: relative.email,
    relatives: members.map(person => person.label),
    rows,
    missed: missed_by(db, author, person_id),
  }
}

fn missed_by(db: State, author: Storyteller, person_id: Str) -> List<Text> {
  claim every id in result {
    access.saved_memory(db, author.id, id) is some(memory) and not memory.readers.is_empty()
  }

  others = family.people(db, author, :member).filter(person => person.id != person_id)

  // In a family of one, "everyone else" would take in the memories that she keeps to herself.
  if others.is_empty() { return [] }
  prove every memory: Memory {
    if others.all(person => memory.readers.has(person.id)) { memory.readers.has(others[0].id) }
  }

  author.memories(db)
    .filter(dated => not dated.memory.readers.has(person_id))
    .filter(dated => others.all(person => dated.memory.readers.has(person.id)))
    .map(dated => dated.id)
}

export mutation choose(user: User, edit db: State, id: Text, person_id: Text, may_read: Bool) {
  claim if succeeds { is_chosen(db, user.id, id, person_id) == may_read }
  claim kept.other_memories(old db, db, user.id, id)
  claim kept.all_but_reader(old db, db, user.id, person_id) and kept.dates(old db, db)

  ticks.set_reader(edit db, access.storyteller(db, user), id, person_id, may_read)
}

// Gives a relative the memories that they've missed, if those are still the ones that she saw.
export mutation catch_up(user: User, edit db: State, person_id: Text, missed: Seen<List<Text>>) {
  claim if succeeds {
    every id: Text {
      is_chosen(db, user.id, id, person_id)
        == (is_chosen(old db, user.id, id, person_id) or missed.value.has(id))
    }
  }

  // Whatever the page sends, this never gives away a memory that she was keeping to herself.
  claim if succeeds {
    every id: Text {
      if access.saved_memory(old db, user.id, id) is some(was) and was.readers.is_empty() {
        not is_chosen(db, user.id, id, person_id)
      }
    }
  }

  claim kept.all_but_reader(old db, db, user.id, person_id) and kept.dates(old db, db)

  author = access.storyteller(db, user)
  ids = missed_by(db, author, person_id)
  missed.check_unchanged(ids)
  for done, id in ids {
    invariant kept.all_but_reader(old db, db, author.id, person_id)
    invariant every other: Text {
      is_chosen(db, author.id, other, person_id)
        == (is_chosen(old db, author.id, other, person_id) or ids[..done].has(other))
    }

    ticks.set_reader(edit db, author, id, person_id, true)
  }
}
