import ../share/subjects { Subject }

fn at(day: Int) -> Moment { Moment.epoch() + 24h * day }

// The id begins with the asker's initial.
fn asked_on(day: Int, id: Str, subject: Subject = :home) -> (Text, Question) {
  (id, Question { asker_id: id[..1], subject, text: "Why?", asked_at: at(day) })
}

// Lists the order in which she's shown the questions, if she answers one a day from day 10.
fn order_of(start: [(Text, Question)], closed: [Subject] = []) -> List<Text> {
  var asked: List<(Text, Question)> = copy start, order = List<Text>()
  for day in 10..20 {
    (id, _) =
      copy (next_question(asked, Memoir { birth_year: 1942, closed }, at(day)) else continue)
    for edit row in asked {
      if row.0 == id { row.1.settled_at = at(day) }
    }

    order.push(id)
  }

  order
}

test "relatives take turns, each with their oldest question" {
  asked = [
    asked_on(3, "L3"), asked_on(5, "M2"), asked_on(1, "L1"), asked_on(6, "S1"), asked_on(2, "L2"),
    asked_on(4, "M1"),
  ]
  expect order_of(asked) == ["L1", "M1", "S1", "L2", "M2", "L3"]
}

test "a closed subject is passed over" {
  expect order_of([asked_on(1, "L1", :war), asked_on(2, "L2")], [:war]) == ["L2"]
}

test "a question that's put off comes back on its day, and not before" {
  var later = asked_on(1, "L1")
  later.1.put_off_until = at(12)
  memoir = Memoir { birth_year: 1942 }
  expect next_question([later], memoir, at(12) - 1ms) is none
  expect next_question([later], memoir, at(12))?.0 == "L1"
  expect next_question([later, asked_on(11, "M1")], memoir, at(12))?.0 == "M1"
}

test "a question that's put off rejoins the line as if it had been sent when its week was up" {
  var first = asked_on(1, "L1")
  first.1.put_off_until = at(8)
  expect order_of([first, asked_on(2, "L2"), asked_on(7, "L3"), asked_on(9, "L4")])
    == ["L2", "L3", "L1", "L4"]
}
