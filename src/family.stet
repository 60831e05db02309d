// Who is in a storyteller's family. People ask by her link, and she decides.
import calls
import unicode
import server/backend { Tx, User }
import ./access
import ./account
import ./addresses { Spelled }
import ./kept
import ./questions
import ./state { Membership, Standing, State }
import ./ticks

// ## For whoever has the link

pub type Progress = own_memoir | not_asked | asked | let_in | turned_away
pub data JoinLink { storyteller: Text, progress: Progress }

export query invitation(user: User, db: State, memoir_id: Text) -> JoinLink {
  JoinLink {
    storyteller: access.invited_by(db, memoir_id),
    progress: match access.own_standing(db, user, memoir_id) {
      none => if memoir_id == user.id { :own_memoir } else { :not_asked }
      some(:asking) => :asked
      some(:turned_away) => :turned_away
      some(:member) => :let_in
    },
  }
}

export mutation ask_to_join(user: User, edit db: State, edit tx: Tx, memoir_id: Text) {
  claim kept.memories(old db, db)

  // She's shown the address that they sign in with, which they've shown is theirs.
  claim if succeeds and (old db).memberships.row((memoir_id, user.id)) is none {
    db.memberships.row((memoir_id, user.id))?.email == tx.members.get(user.id)?.name
  }

  storyteller = access.invited_by(db, memoir_id)
  if memoir_id == user.id { fail calls.invalid("This is your own memoir.") }
  standing = access.own_standing(db, user, memoir_id)
  if standing == :turned_away {
    fail calls.forbidden("You can't ask again, but {storyteller} can still let you in.")
  }

  if standing is not none { return }

  email = tx.members.get(user.id)?.name else panic("a caller has an account")
  db.memberships.insert((memoir_id, user.id), Membership { email, standing: :asking })
}

// ## For the storyteller

// Anyone can take a name that looks like another's, so show `email` wherever she decides about
// someone. `label` is for a sentence. It's the name, with the address too if someone else in the
// list has that name.
pub data Person { key id: Text, name: Text, email: Spelled, label: Text, is_stopped: Bool }

pub data Family {
  memoir_id: Text,
  asking: List<Person>,
  members: List<Person>,
  turned_away: List<Person>,
}

export query mine(user: User, db: State) -> Family {
  author = access.storyteller(db, user)
  Family {
    memoir_id: author.id,
    asking: people(db, author, :asking),
    members: people(db, author, :member),
    turned_away: people(db, author, :turned_away),
  }
}

export query asking_count(user: User, db: State) -> Int {
  if not access.has_memoir(db, user) { return 0 }
  people(db, access.storyteller(db, user), :asking).size
}

// Each memory lists its readers, and removing one saves them all again in one change.
const max_relatives = 200

export mutation let_in(user: User, edit db: State, person_id: Text) {
  spec is_in = (old db).memberships.row((user.id, person_id))?.standing == :member
  spec has_room = (old db).memberships.count_by(it => it.family, user.id) < 200
  claim succeeds == (is_known_to(old db, user.id, person_id) and (is_in or has_room))
  claim if fails or is_in { identical(db, old db) }
  claim if succeeds { sets_standing(old db, db, (user.id, person_id), :member) }
  claim kept.memories(old db, db)

  membership = access.storyteller(db, user).membership(db, person_id)
  if membership.standing is :member { return }
  if db.memberships.count_by(it => it.family, user.id) >= max_relatives {
    fail calls.invalid(
      "A family holds {max_relatives} relatives, and yours is full. Remove someone to make room."
    )
  }

  db.memberships.put((user.id, person_id), Membership { ..membership, standing: :member })
}

// The page asks before it removes someone, so a Turn away that's out of date mustn't do that.
export mutation turn_away(user: User, edit db: State, person_id: Text) {
  claim if succeeds {
    sets_standing(old db, db, (user.id, person_id), :turned_away)
  }

  claim kept.memories(old db, db)

  membership = access.storyteller(db, user).membership(db, person_id)
  if membership.standing is :member { fail calls.invalid("You've already let them in.") }
  db.memberships.put((user.id, person_id), Membership { ..membership, standing: :turned_away })
}

export mutation remove(user: User, edit db: State, edit tx: Tx, person_id: Text) {
  claim succeeds == is_known_to(old db, user.id, person_id)
  claim if succeeds {
    sets_standing(old db, db, (user.id, person_id), :turned_away)
  }

  claim if succeeds {
    every id: Text { not access.is_chosen(db, user.id, id, person_id) }
  }

  claim kept.all_but_reader(old db, db, user.id, person_id) and kept.dates(old db, db)
  claim kept.only_settles(old db, db, user.id)
    and kept.all_but_asker(old db, db, user.id, person_id)
  claim if access.stops_hold(old db) { access.stops_hold(db) }

  author = access.storyteller(db, user)
  membership = author.membership(db, person_id)
  db.memberships.put((user.id, person_id), Membership { ..membership, standing: :turned_away })
  ticks.remove_reader(edit db, author, person_id)
  questions.settle_all_from(edit db, author, person_id, tx.now)
}

// Whether she has a memoir, and that person has ever asked to join her family.
spec fn is_known_to(db: State, memoir_id: Text, person_id: Text) -> Bool {
  db.memoirs.row(memoir_id) is not none and db.memberships.row((memoir_id, person_id)) is not none
}

// Whether that one person has this standing now, with any stop as it was, and nobody else's has
// changed.
spec fn sets_standing(before: State, after: State, key: (Text, Text), standing: Standing) -> Bool {
  after.memberships.row(key)?.standing == standing
    and after.memberships.row(key)?.is_stopped == before.memberships.row(key)?.is_stopped
    and after.memberships.differs_only_at(before.memberships, key)
}

// ## Stopping one person's questions
// These work whatever the person's standing is, since a stop outlasts a removal.

export mutation stop_questions(user: User, edit db: State, edit tx: Tx, person_id: Text) {
  claim succeeds == is_known_to(old db, user.id, person_id)
  claim if succeeds { sets_stop(old db, db, (user.id, person_id), true) }
  claim kept.memories(old db, db) and kept.books(old db, db)
  claim kept.only_settles(old db, db, user.id)
    and kept.all_but_asker(old db, db, user.id, person_id)
  claim if access.stops_hold(old db) { access.stops_hold(db) }

  author = access.storyteller(db, user)
  membership = author.membership(db, person_id)
  db.memberships.put((user.id, person_id), Membership { ..membership, is_stopped: true })
  questions.settle_all_from(edit db, author, person_id, tx.now)
}

export mutation allow_questions(user: User, edit db: State, person_id: Text) {
  claim succeeds == is_known_to(old db, user.id, person_id)
  claim if succeeds { sets_stop(old db, db, (user.id, person_id), false) }
  claim kept.memories(old db, db) and kept.books(old db, db)
  claim identical(db.questions, (old db).questions)

  membership = access.storyteller(db, user).membership(db, person_id)
  db.memberships.put((user.id, person_id), Membership { ..membership, is_stopped: false })
}

// Whether that one person's stop is now this, and nothing else in any family has changed.
spec fn sets_stop(before: State, after: State, key: (Text, Text), is_stopped: Bool) -> Bool {
  before.memberships.row(key) is some(was)
    and after.memberships.row(key) == Membership { ..was, is_stopped }
    and after.memberships.differs_only_at(before.memberships, key)
}

// ## Listing people

// Lists those who have this standing, by name.
pub fn people(db: State, author: access.Storyteller, standing: Standing) -> List<Person> {
  var found = List<Person>()
  for id, membership in author.memberships(db) {
    if membership.standing != standing { continue }
    name = account.name_of(db, id)
    found.push(Person {
      id,
      name,
      email: addresses.spell_out(membership.email),
      label: name,
      is_stopped: membership.is_stopped,
    })
  }

  keys = found.map(person => unicode.name_key(person.name))
  var namesakes = Map<Text, Int>()
  for key in keys { namesakes.get_or_insert(key, 0) += 1 }
  for i, edit person in found {
    if namesakes.get(keys[i]) != 1 { person.label = "{person.name} ({person.email})" }
  }

  found.sorted_by(person => unicode.lower(person.name))
}

// Gives the positions of the members that have these ids. A reply names the family once and gives
// each memory's readers by position, since a name for each would come to hundreds of megabytes.
pub fn positions(members: [Person], ids: [Text]) -> List<Int> {
  wanted = Set.of(ids)
  var found = List<Int>()
  for position, person in members {
    if wanted.has(person.id) { found.push(position) }
  }

  found
}
