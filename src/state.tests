// These tests break each rule in `State.rules` on purpose. The mutations never do, so nothing else
// would notice if a rule were weakened or removed.
import time

pub fn empty() -> State { State {} }

fn membership(standing: Standing) -> Membership { Membership { email: "", standing } }

fn stopped(standing: Standing) -> Membership {
  Membership { ..membership(standing), is_stopped: true }
}

fn memory_for(readers: [Text], owner: Str = "rose") -> Private<Memory> {
  Private(owner, Memory {
    title: "The move",
    text: "We went.",
    readers,
    written_at: Moment.epoch(),
  })
}

fn dates_for(id: Str, year: Year = 1960) -> Private<Timeline> {
  today = time.Date { year: 2027, month: 3, day: 10 }
  dates = Timeline {}.with_new(id, :in_year(year), today) catch _ { panic("that's a fair year") }
  Private("rose", dates)
}

fn question_by(asker_id: Str, subject: Subject = :home) -> Question {
  Question { asker_id, signed: asker_id, subject, text: "Why?", asked_at: Moment.epoch() }
}

fn put_question(edit db: State, id: Str, question: Question) {
  db.questions.put(("rose", id), Private("rose", question))
}

// Rose has a memoir. Lena is in her family, and Max has asked to be. She has written one
// memory, which Lena may read, and has closed the subject of war. Lena has a question waiting.
// Sam is in the family too, but she has stopped his questions. Ida gets reminders, and Rose
// doesn't.
fn sample() -> State {
  var db = State {}
  for id in ["lena", "max", "sam"] { db.names.insert(id, id) }
  db.memoirs.insert("rose", Memoir { birth_year: 1942, closed: [:war] })
  db.memberships.insert(("rose", "lena"), membership(:member))
  db.memberships.insert(("rose", "max"), membership(:asking))
  db.memberships.insert(("rose", "sam"), stopped(:member))
  db.memories.insert(("rose", "move"), memory_for(["lena"]))
  db.timelines.insert("rose", dates_for("move"))
  db.unticks.insert(("rose", "lena"), 2)
  db.questions.insert(("rose", "why"), Private("rose", question_by("lena")))
  db.reminders.insert("ida", Reminder { due_at: Moment.epoch() })
  db
}

// Returns the name of the rule that `user_id` breaks by making this edit to the sample, if any.
fn broken_by(user_id: Str, make_edit: fn(edit State)) -> Text? {
  before = sample()
  var after = copy before, tx = saved_state.fake_tx(user_id, Moment.epoch(), 0)
  make_edit(edit after)
  saved_state.run_rules(before, after, edit tx)
  tx.broken_rule.map(rule => "{rule.text()}")
}

test "nobody sets someone else's name" {
  expect broken_by("rose", db => db.names.put("rose", "Rose")) is none
  expect broken_by("lena", db => db.names.put("rose", "Rose")) == "nobody sets someone else's name"
}

test "only its storyteller changes a memoir" {
  younger = Memoir { birth_year: 1950, closed: [:war] }
  expect broken_by("rose", db => db.memoirs.put("rose", younger)) is none
  expect broken_by("lena", db => db.memoirs.put("rose", younger))
    == "only its storyteller changes a memoir"
}

test "only the storyteller decides who is in her family" {
  rule = "only the storyteller decides who is in her family"
  (asking, member) = (membership(:asking), membership(:member))
  expect broken_by("rose", db => db.memberships.put(("rose", "max"), member)) is none
  expect broken_by("eve", db => db.memberships.put(("rose", "eve"), asking)) is none
  expect broken_by("eve", db => db.memberships.put(("rose", "eve"), member)) == rule
  expect broken_by("eve", db => db.memberships.put(("rose", "ida"), asking)) == rule
  expect broken_by(each("max", "lena"), db => db.memberships.put(("rose", "max"), member)) == rule

  readdressed = Membership { ..member, email: "lena@example.com" }
  expect broken_by("rose", db => db.memberships.put(("rose", "max"), readdressed)) == rule
  expect broken_by("rose", db => db.memberships.remove(("rose", "max"))) == rule
}

test "only the storyteller writes, dates, changes or deletes her memories" {
  rule = "only the storyteller writes, dates, changes or deletes her memories"
  key = ("rose", "move")
  expect broken_by("rose", db => db.memories.put(key, memory_for(["lena", "sam"]))) is none
  expect broken_by("rose", db => db.timelines.put("rose", dates_for("move", 1961))) is none
  expect broken_by("lena", db => db.memories.put(key, memory_for([], each("rose", "lena")))) == rule
  expect broken_by("rose", db => db.memories.put(key, memory_for([], "lena"))) == rule
  expect broken_by("lena", db => db.memories.remove(key)) == rule
  expect broken_by("lena", db => db.timelines.put("rose", dates_for("move", 1961))) == rule
}

test "a memory's readers are in the family" {
  rule = "a memory's readers are in the family"
  outsider = each("max", "eve")
  expect broken_by("rose", db => db.memories.put(("rose", "move"), memory_for([outsider]))) == rule
  expect broken_by("rose", db => db.memberships.put(("rose", "lena"), membership(:turned_away)))
    == rule
}

test "every memory has a date, and no others do" {
  rule = "every memory has a date, and no others do"
  expect broken_by("rose", db => db.memories.put(("rose", "shop"), memory_for([]))) == rule
  expect broken_by("rose", db => db.memories.remove(("rose", "move"))) == rule
  expect broken_by("rose", db => db.timelines.put("rose", dates_for("shop"))) == rule
}

test "a closed subject stays closed, and no question is sent on it" {
  reopened = Memoir { birth_year: 1942, closed: [:money] }
  expect broken_by("rose", db => db.memoirs.put("rose", reopened))
    == "a closed subject stays closed"
  expect broken_by("rose", db => db.memoirs.remove("rose")) == "a closed subject stays closed"
  expect broken_by("lena", db => put_question(edit db, "new", question_by("lena", :war)))
    == "no question is sent on a closed subject"
}

test "only a relative asks, in their own name, and nobody changes their words" {
  rule = "only a relative asks, in their own name, and nobody changes their words"
  lenas = question_by("lena")
  expect broken_by("lena", db => put_question(edit db, "new", lenas)) is none
  expect broken_by("rose", db => put_question(edit db, "new", lenas)) == rule
  expect broken_by("max", db => put_question(edit db, "new", question_by("max"))) == rule

  misnamed = Question { ..lenas, signed: each(none, some("Max")) }
  expect broken_by("lena", db => put_question(edit db, "new", misnamed)) == rule
  expect broken_by("rose", db => put_question(edit db, "why", misnamed)) == rule

  (settled, reworded) =
    (Question { ..lenas, settled_at: Moment.epoch() }, Question { ..lenas, text: "How?" })
  expect broken_by("rose", db => put_question(edit db, "why", settled)) is none
  expect broken_by("lena", db => put_question(edit db, "why", settled)) == rule
  expect broken_by(each("rose", "lena"), db => put_question(edit db, "why", reworded)) == rule

  expect broken_by("lena", db => db.questions.remove(("rose", "why"))) is none
  expect broken_by("max", db => db.questions.remove(("rose", "why"))) == rule
}

fn add_relatives(edit db: State, count: Int) {
  for number in 0..count {
    db.memberships.insert(("rose", "kin {number}"), membership(:member))
  }
}

test "a family doesn't grow past 200" {
  // Lena and Sam are in it already.
  others = each(197, 198, 598)
  var before = sample(), tx = saved_state.fake_tx("rose", Moment.epoch(), 0)
  add_relatives(edit before, others)
  var after = copy before
  after.memberships.put(("rose", "max"), membership(:member))
  saved_state.run_rules(before, after, edit tx)
  expect tx.broken_rule.map(rule => "{rule.text()}")
    == if others > 197 { some("a family doesn't grow past 200") } else { none }
}

test "only she starts or ends a stop" {
  rule = "only the storyteller decides who is in her family"
  sam = ("rose", "sam")
  max = ("rose", "max")
  expect broken_by("rose", db => db.memberships.put(sam, membership(:member))) is none
  expect broken_by("rose", db => db.memberships.put(max, stopped(:asking))) is none
  expect broken_by(each("sam", "lena"), db => db.memberships.put(sam, membership(:member))) == rule
  expect broken_by(each("max", "lena"), db => db.memberships.put(max, stopped(:asking))) == rule
  expect broken_by("eve", db => db.memberships.put(("rose", "eve"), stopped(:asking))) == rule
}

test "nobody sends a question while she has stopped theirs" {
  expect broken_by("sam", db => put_question(edit db, "new", question_by("sam")))
    == "nobody sends a question while she has stopped theirs"
}

test "nobody whose questions are stopped has one waiting" {
  lena = ("rose", "lena")
  expect broken_by("rose", db => db.memberships.put(lena, stopped(:member)))
    == "nobody whose questions are stopped has one waiting"
  expect broken_by("rose", db => {
    db.memberships.put(lena, stopped(:member))
    put_question(edit db, "why", Question { ..question_by("lena"), settled_at: Moment.epoch() })
  }) is none
}

test "a settled question stays settled" {
  var before = sample(), tx = saved_state.fake_tx("rose", Moment.epoch(), 0)
  put_question(edit before, "why", Question { ..question_by("lena"), settled_at: Moment.epoch() })
  var after = copy before
  put_question(edit after, "why", question_by("lena"))
  saved_state.run_rules(before, after, edit tx)
  expect tx.broken_rule.map(rule => "{rule.text()}") == "a settled question stays settled"
}

test "only she turns her reminders on or off" {
  reminder = Reminder { due_at: Moment.epoch() }
  expect broken_by("rose", db => db.reminders.put("rose", reminder)) is none
  expect broken_by(each("lena", ""), db => db.reminders.put("rose", reminder))
    == "only she turns her reminders on or off"

  paused = Reminder { due_at: none }
  expect broken_by(each("ida", ""), db => db.reminders.put("ida", paused)) is none
  expect broken_by("lena", db => db.reminders.put("ida", paused))
    == "only she turns her reminders on or off"
}

test "each untick is counted, for good" {
  rule = "each untick is counted, for good"
  lena = ("rose", "lena")
  sam = ("rose", "sam")
  expect broken_by("rose", db => db.memories.put(("rose", "move"), memory_for([]))) == rule
  expect broken_by("rose", db => db.memberships.put(sam, stopped(:turned_away))) == rule
  expect broken_by("rose", db => db.unticks.remove(lena)) == rule
  expect broken_by("rose", db => db.unticks.put(lena, 1)) == rule
  expect broken_by("lena", db => db.unticks.put(lena, 3)) == rule
  expect broken_by("rose", db => {
    db.memories.put(("rose", "move"), memory_for([]))
    db.unticks.put(lena, 3)
  }) is none
}
