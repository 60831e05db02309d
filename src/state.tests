// These tests break each rule in `State.rules` on purpose. The mutations never do, so nothing else
// would notice if a rule were weakened or removed.

fn membership(standing: Standing) -> Membership { Membership { email: "", standing } }

// Rose has a memoir. Lena is in her family, and Max has asked to be.
fn sample() -> State {
  var db = State {}
  db.memoirs.insert("rose", Memoir { birth_year: 1942 })
  db.memberships.insert(("rose", "lena"), membership(:member))
  db.memberships.insert(("rose", "max"), membership(:asking))
  db
}

// Returns the name of the rule that `user_id` breaks by making this edit to the sample, if any.
fn broken_by(user_id: Str, make_edit: fn(edit State)) -> Text? {
  before = sample()
  var after = copy before, tx = saved_state.fake_tx(user_id, Moment.epoch(), 0)
  make_edit(edit after)
  saved_state.run_rules(before, after, edit tx)
  tx.broken_rule.map(rule => "{rule.text()}")
}

test "nobody sets someone else's name" {
  expect broken_by("rose", db => db.names.put("rose", "Rose")) is none
  expect broken_by("lena", db => db.names.put("rose", "Rose")) == "nobody sets someone else's name"
}

test "only its storyteller changes a memoir" {
  younger = Memoir { birth_year: 1950 }
  expect broken_by("rose", db => db.memoirs.put("rose", younger)) is none
  expect broken_by("lena", db => db.memoirs.put("rose", younger))
    == "only its storyteller changes a memoir"
}

test "only the storyteller decides who is in her family" {
  rule = "only the storyteller decides who is in her family"
  (asking, member) = (membership(:asking), membership(:member))
  expect broken_by("rose", db => db.memberships.put(("rose", "max"), member)) is none
  expect broken_by("eve", db => db.memberships.put(("rose", "eve"), asking)) is none
  expect broken_by("eve", db => db.memberships.put(("rose", "eve"), member)) == rule
  expect broken_by("eve", db => db.memberships.put(("rose", "ida"), asking)) == rule
  expect broken_by(each("max", "lena"), db => db.memberships.put(("rose", "max"), member)) == rule
}
