// These tests break each rule in `State.rules` on purpose. The mutations never do, so nothing else
// would notice if a rule were weakened or removed.

// Rose has a memoir.
fn sample() -> State {
  var db = State {}
  db.memoirs.insert("rose", Memoir { birth_year: 1942 })
  db
}

// Returns the name of the rule that `user_id` breaks by making this edit to the sample, if any.
fn broken_by(user_id: Str, make_edit: fn(edit State)) -> Text? {
  before = sample()
  var after = copy before, tx = saved_state.fake_tx(user_id, Moment.epoch(), 0)
  make_edit(edit after)
  saved_state.run_rules(before, after, edit tx)
  tx.broken_rule.map(rule => "{rule.text()}")
}

test "nobody sets someone else's name" {
  expect broken_by("rose", db => db.names.put("rose", "Rose")) is none
  expect broken_by("lena", db => db.names.put("rose", "Rose")) == "nobody sets someone else's name"
}

test "only its storyteller changes a memoir" {
  younger = Memoir { birth_year: 1950 }
  expect broken_by("rose", db => db.memoirs.put("rose", younger)) is none
  expect broken_by("lena", db => db.memoirs.put("rose", younger))
    == "only its storyteller changes a memoir"
}
