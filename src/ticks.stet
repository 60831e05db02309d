// Changing who may read a memory, so that someone she has unticked only gets it again if she ticks
// them again.
//
// An unfinished edit may be months old, and has the whole list of readers as it was then. So each
// untick raises that person's count in `State.unticks`, and the form sends a Tick, with the count
// that it knew, for each reader that it adds. A Tick is fresh while that's still their count.
// site/src/reader_fields.stet has the form's side.
import calls
import ./access { is_chosen, Storyteller }
import ./family
import ./kept
import ./state { Memory, State }

pub data Tick { person_id: Text, unticks: Int }

// ## Fresh ticks

fn fresh_tick(db: State, author: Storyteller, person_id: Str) -> Tick {
  Tick { person_id, unticks: author.unticks(db, person_id) }
}

// Gives one for each relative who can't read the memory, for its form to send if she ticks them.
pub fn fresh_for(db: State, author: Storyteller, memory: Memory) -> List<Tick> {
  family.people(db, author, :member)
    .filter(person => not memory.readers.has(person.id))
    .map(person => fresh_tick(db, author, person.id))
}

// Refuses to add a reader who has no fresh tick. The form drops an old tick itself, so this is for
// one that hasn't yet heard of the untick.
pub fn check_fresh(db: State, author: Storyteller, memory: Memory, chosen: [Text], sent: [Tick]) {
  if not chosen.all(id => memory.readers.has(id) or sent.has(fresh_tick(db, author, id))) {
    fail calls.invalid("You've unticked someone since you ticked them here. Check who may read it.")
  }
}

// However old her edit is, nobody gains the memory unless she has ticked them since she last
// unticked or removed them.
pub spec fn only_gains_by(
  before: State,
  after: State,
  memoir_id: Text,
  id: Text,
  sent: [Tick],
) -> Bool {
  every person_id: Text {
    if is_chosen(after, memoir_id, id, person_id)
        and not is_chosen(before, memoir_id, id, person_id) {
      sent.any(tick => {
        tick.person_id == person_id
          and tick.unticks == (before.unticks.row((memoir_id, person_id)) else 0)
      })
    }
  }
}

// ## Saving readers
// A saved memory only changes by the functions below, as main.stet claims, and each counts its own
// unticks.

fn count_untick(edit db: State, author: Storyteller, person_id: Str) {
  db.unticks.put((author.id, person_id), author.unticks(db, person_id) + 1)
}

// Saves `now` in place of `was`, which unticks each reader that it leaves out.
pub fn replace_memory(edit db: State, author: Storyteller, id: Str, was: Memory, take now: Memory) {
  claim access.saved_memory(db, author.id, id) == old now
  claim kept.other_memories(old db, db, author.id, id) and kept.dates(old db, db)

  for person_id in was.readers {
    if not now.readers.has(person_id) { count_untick(edit db, author, person_id) }
  }

  db.put_memory(author.id, id, now)
}

// An untick counts even if they weren't a reader, since they may have an unsaved tick.
pub fn set_reader(edit db: State, author: Storyteller, id: Str, person_id: Str, may_read: Bool) {
  claim if succeeds { is_chosen(db, author.id, id, person_id) == may_read }
  claim kept.other_memories(old db, db, author.id, id)
  claim kept.all_but_reader(old db, db, author.id, person_id)

  memory = author.memory(db, id).memory
  var chosen = memory.readers.filter(reader => reader != person_id)
  if may_read { chosen.push(person_id) }
  readers = check_readers(db, author, chosen)
  db.put_memory(author.id, id, Memory { ..memory, readers })
  if not may_read { count_untick(edit db, author, person_id) }
}

// Unticks them everywhere, which counts once.
pub fn remove_reader(edit db: State, author: Storyteller, reader_id: Str) {
  claim every id: Text { not is_chosen(db, author.id, id, reader_id) }
  claim kept.all_but_reader(old db, db, author.id, reader_id)

  memories = author.memories(db)
  for done, dated in memories {
    invariant kept.all_but_reader(old db, db, author.id, reader_id)
    invariant every id: Text {
      if is_chosen(db, author.id, id, reader_id) {
        is_chosen(old db, author.id, id, reader_id) and not memories[..done].any(it => it.id == id)
      }
    }

    if not dated.memory.readers.has(reader_id) { continue }
    readers = dated.memory.readers.filter(id => id != reader_id)
    db.put_memory(author.id, dated.id, Memory { ..dated.memory, readers })
  }

  count_untick(edit db, author, reader_id)
}

// Returns each of them once, in a fixed order.
pub fn check_readers(db: State, author: Storyteller, chosen: [Text]) -> List<Text> {
  claim if succeeds {
    every id: Text { result.has(id) == chosen.has(id) }
  }

  if not chosen.all(id => author.has_relative(db, id)) {
    fail calls.invalid("One of the readers you chose is no longer in your family.")
  }

  Set.of(chosen).keys().sorted()
}
