// Proves that what a relative is sent doesn't depend on any memory that isn't theirs. Nothing calls
// this code. Servers that look alike to a relative give them the same replies, refusals included,
// and what she does to a hidden memory leaves the server looking as it did.
part hidden_lemmas

import calls { Edit, Seen }
import server/backend { Now, Tx, User }
import ../share/months { Date }
import ../share/years { Year }
import ./access { is_chosen, saved_date, saved_memory }
import ./books { Book, Cover }
import ./family
import ./hints
import ./memories { Details, Saved }
import ./plain_book { Edition }
import ./questions { NewQuestion }
import ./sharing
import ./state { State }
import ./timeline { Dating }

// The two may differ in every way about the memories that this person wasn't chosen for: whether
// they exist, their words, readers, dates and places, and when she last wrote one. They may also
// differ in who else reads a memory, and in whether its date is counted from a hidden one.
pub spec fn look_alike(one: State, other: State, person_id: Text) -> Bool {
  share_the_rest(one, other) and share_an_order(one, other, person_id) and every memoir_id: Text {
    every id: Text {
      seen(one, memoir_id, id, person_id) == seen(other, memoir_id, id, person_id)
    }
  }
}

spec fn share_the_rest(one: State, other: State) -> Bool {
  identical(one.names, other.names)
    and identical(one.memberships, other.memberships)
    and identical(one.questions, other.questions)
    and every id: Text {
      one.memoirs.row(id)?.birth_year == other.memoirs.row(id)?.birth_year
        and one.memoirs.row(id)?.closed == other.memoirs.row(id)?.closed
    }
}

// The ranks that give this order may differ, since they count the hidden memories too.
spec fn share_an_order(one: State, other: State, person_id: Text) -> Bool {
  every memoir_id: Text {
    edition = Edition { memoir_id, reader_id: person_id }
    every a: Text {
      every b: Text {
        if edition.has(one, a) and edition.has(one, b) {
          (edition.place(one, a) < edition.place(one, b))
            == (edition.place(other, a) < edition.place(other, b))
        }
      }
    }
  }
}

// All that a reader may know of a memory.
data Visible { title: Text, text: Text, question_id: Text?, date: Date?, counted_from: Dating? }

spec fn seen(db: State, memoir_id: Text, id: Text, person_id: Text) -> Visible? {
  memory = try saved_memory(db, memoir_id, id)
  if not memory.readers.has(person_id) { return none }
  date = saved_date(db, memoir_id, id)
  Visible {
    title: memory.title,
    text: memory.text,
    question_id: memory.question_id,
    date: date?.date(),
    counted_from: match date?.dating {
      some(dating)
        if dating.anchor() is some(anchor) and is_chosen(db, memoir_id, anchor, person_id) => dating
      else => none
    },
  }
}

type Outcome<T, E> = replied(T) | refused(E)

fn outcome<T, E>(call: fn() -> T fails E) -> Outcome<T, E> {
  :replied(call() catch refusal { return :refused(refusal) })
}

// ## What a relative can call

pub fn book_is_the_same(one: State, other: State, user: User, memoir_id: Text) -> ProofOnly<Bool>
    fails nothing {
  proved require look_alike(one, other, user.id)
  claim result

  first = outcome(() => books.read(user, one, memoir_id))
  second = outcome(() => books.read(user, other, memoir_id))
  if first is :replied(a) and second is :replied(b) {
    proof one_book(one, other, memoir_id, user.id, a, b)
  }

  proof_only(identical(first, second))
}

pub fn shelf_is_the_same(one: State, other: State, user: User) -> ProofOnly<Bool> fails nothing {
  proved require look_alike(one, other, user.id)
  claim result

  // The shelf sorts these, so it's enough that they agree.
  a = books.covers(one, user) catch _ { return proof_only(false) }
  b = books.covers(other, user) catch _ { return proof_only(false) }
  prove every i in 0..a.size { identical(a[i], b[i]) } by {
    one_cover(one, other, user.id, a[i], b[i])
  }

  first = outcome(() => books.shelf(user, one))
  second = outcome(() => books.shelf(user, other))
  prove if first is :replied(x) and second is :replied(y) { identical(x.asked, y.asked) }
  proof_only(identical(first, second))
}

pub fn own_questions_are_the_same(
  one: State,
  other: State,
  user: User,
  memoir_id: Text,
) -> ProofOnly<Bool> fails nothing {
  proved require look_alike(one, other, user.id)
  claim result

  first = outcome(() => questions.mine(user, one, memoir_id))
  second = outcome(() => questions.mine(user, other, memoir_id))

  // The rest of the reply is made from their own questions, and from what their book answers.
  here = access.relative(one, user, memoir_id) catch _ {
    return proof_only(identical(first, second))
  }

  there = access.relative(other, user, memoir_id) catch _ { return proof_only(false) }
  (a, b) = (questions.answered_in_book(one, here), questions.answered_in_book(other, there))
  proof one_set_of_answers(one, other, memoir_id, user.id, a, b)
  (x, y) = (here.questions(one), there.questions(other))
  prove identical(x, y)
  prove identical(here.memoir.closed, there.memoir.closed)
  prove first is :replied(_) and second is :replied(_)
  proof_only(identical(first, second))
}

pub fn hint_is_the_same(
  one: State,
  other: State,
  user: User,
  now: Now,
  memoir_id: Text,
) -> ProofOnly<Bool> fails nothing {
  proved require look_alike(one, other, user.id)
  claim result

  first = outcome(() => hints.mine(user, one, now, memoir_id))
  second = outcome(() => hints.mine(user, other, now, memoir_id))

  // All that it takes from the memories is the years in their book.
  here = access.relative(one, user, memoir_id) catch _ {
    return proof_only(identical(first, second))
  }

  there = access.relative(other, user, memoir_id) catch _ { return proof_only(false) }
  (a, b) = (here.years(one), there.years(other))
  proof one_list_of_years(one, other, memoir_id, user.id, a, b)
  proof_only(identical(first, second))
}

pub fn invitation_is_the_same(
  one: State,
  other: State,
  user: User,
  memoir_id: Text,
) -> ProofOnly<Bool> fails nothing {
  proved require look_alike(one, other, user.id)
  claim result

  first = outcome(() => family.invitation(user, one, memoir_id))
  second = outcome(() => family.invitation(user, other, memoir_id))
  proof_only(identical(first, second))
}

pub fn asking_goes_the_same(
  edit one: State,
  edit other: State,
  user: User,
  edit tx: Tx,
  question: NewQuestion,
) -> ProofOnly<Bool> fails nothing {
  proved require look_alike(one, other, user.id)
  claim result

  first = outcome(() => question.save(user, edit one, edit tx))
  second = outcome(() => question.save(user, edit other, edit tx))
  proof_only(identical(first, second))
}

pub fn taking_back_goes_the_same(
  edit one: State,
  edit other: State,
  user: User,
  memoir_id: Text,
  id: Text,
) -> ProofOnly<Bool> fails nothing {
  proved require look_alike(one, other, user.id)
  claim result

  first = outcome(() => questions.take_back(user, edit one, memoir_id, id))
  second = outcome(() => questions.take_back(user, edit other, memoir_id, id))
  proof_only(identical(first, second))
}

// ## What she can do unseen
// After each of these, the server looks to that person just as it did. A call that fails saves
// nothing.

// This leaves out an answer, since its asker sees that the question is no longer waiting.
pub fn writing_is_unseen(
  edit db: State,
  edit tx: Tx,
  user: User,
  details: Details,
  person_id: Text,
) -> ProofOnly<Bool> fails nothing {
  proved require not details.readers.has(person_id)
  claim result

  spec before = db
  id = memories.write(user, edit db, edit tx, none, details) catch _ { return proof_only(true) }
  prove identical(before.questions, db.questions)
  prove share_the_rest(before, db)
  prove not is_chosen(db, user.id, id, person_id) and not is_chosen(before, user.id, id, person_id)
  proof_only(look_alike(before, db, person_id))
}

// A memory of theirs that's dated from it does move, so this leaves that case out.
pub fn correcting_is_unseen(
  edit db: State,
  edit tx: Tx,
  user: User,
  id: Text,
  change: Edit<Details>,
  person_id: Text,
) -> ProofOnly<Bool> fails nothing {
  proved require not change.stand_in().now.readers.has(person_id)
  proved require access.saved_timeline(db, user.id) is some(timeline) and every other: Text {
    if timeline.moves_with(other, id) { not is_chosen(db, user.id, other, person_id) }
  }

  claim result

  spec before = db
  _ = memories.correct(user, edit db, edit tx, id, change) catch _ { return proof_only(true) }
  proof_only(look_alike(before, db, person_id))
}

pub fn deleting_is_unseen(
  edit db: State,
  user: User,
  doomed: Seen<Saved>,
  person_id: Text,
) -> ProofOnly<Bool> fails nothing {
  proved require not is_chosen(db, user.id, doomed.value.id, person_id)
  claim result

  spec before = db
  memories.delete(user, edit db, doomed) catch _ { return proof_only(true) }
  prove share_the_rest(before, db)
  proof_only(look_alike(before, db, person_id))
}

pub fn swapping_is_unseen(
  edit db: State,
  user: User,
  first: Text,
  second: Text,
  person_id: Text,
) -> ProofOnly<Bool> fails nothing {
  proved require not (is_chosen(db, user.id, first, person_id)
    and is_chosen(db, user.id, second, person_id))
  claim result

  spec before = db
  memories.swap(user, edit db, first, second) catch _ { return proof_only(true) }
  proof_only(look_alike(before, db, person_id))
}

pub fn ticking_someone_else_is_unseen(
  edit db: State,
  user: User,
  id: Text,
  reader_id: Text,
  may_read: Bool,
  person_id: Text,
) -> ProofOnly<Bool> fails nothing {
  proved require reader_id != person_id
  claim result

  spec before = db
  sharing.choose(user, edit db, id, reader_id, may_read) catch _ { return proof_only(true) }
  proof_only(look_alike(before, db, person_id))
}
