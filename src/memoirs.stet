// Starting a memoir, correcting the year that it's counted from, and closing subjects.
import calls { Edit }
import server/backend { Tx, User }
import ../share/subjects { Subject }
import ../share/years { Year }
import ./access
import ./calendar
import ./kept
import ./reminders
import ./state { Memoir, State }

const oldest_age = 120

export query is_started(user: User, db: State) -> Bool { access.has_memoir(db, user) }

export mutation start(user: User, edit db: State, edit tx: Tx, birth_year: Year) {
  claim kept.memories(old db, db)

  if access.has_memoir(db, user) { fail calls.invalid("You've already started your memoir.") }
  check_birth_year(birth_year, tx.now)
  db.memoirs.insert(user.id, Memoir { birth_year })
  reminders.begin(edit db, user.id, tx.now)
}

export query my_birth_year(user: User, db: State) -> Year? {
  if access.has_memoir(db, user) { access.storyteller(db, user).memoir.birth_year } else { none }
}

export mutation correct_birth_year(
  user: User,
  edit db: State,
  edit tx: Tx,
  change: Edit<Year>,
) -> Year {
  claim kept.memories(old db, db)

  memoir = access.storyteller(db, user).memoir
  birth_year = change.over(memoir.birth_year)
  check_birth_year(birth_year, tx.now)
  db.memoirs.put(user.id, Memoir { ..memoir, birth_year })
  birth_year
}

fn check_birth_year(birth_year: Year, now: Moment) {
  age = calendar.this_year(now) - birth_year
  if age < 0 { fail calls.invalid("That year hasn't come yet.") }
  if age > oldest_age {
    fail calls.invalid("That would make you {age}. Please check the year.")
  }
}

export query closed_subjects(user: User, db: State) -> List<Subject> {
  access.storyteller(db, user).memoir.closed
}

export mutation close_subject(user: User, edit db: State, subject: Subject) {
  claim kept.memories(old db, db)
  claim if succeeds { access.has_closed(db, user.id, subject) }

  // This can't be undone, so it mustn't close any other.
  claim every other: Subject {
    other == subject
      or access.has_closed(db, user.id, other) == access.has_closed(old db, user.id, other)
  }

  memoir = access.storyteller(db, user).memoir
  if memoir.closed.has(subject) { return }
  db.memoirs.put(user.id, Memoir { ..memoir, closed: memoir.closed + [subject] })
}
