import calls { Edit }
import server/access_test { Customer }
import server/scenarios
import ./account { joined }
import ./cast { grandmother, relative_of, remember, send_question, years_after }
import ./memories { Details }
import ./main { play }
import ./memoirs

// This fails if one family can see or change what's another's. It finds each export by itself.
test "each route keeps families apart" with scenarios {
  set_time_limit(5m)
  access_test.run(play, set_up_family, [
    :shared("/_calls/account/join"),
    :shared("/_calls/reset/*"),
    // These work for whoever has her link.
    :shared_input("/_calls/family/invitation", "memoir_id"),
    :shared_input("/_calls/family/ask_to_join", "memoir_id"),
  ])
}

// This is called for each of two families, on one server.
fn set_up_family(name: Str) -> Customer {
  (author, signed_out) = (grandmother(name), joined("old-{name}"))
  expect signed_out.post("/_calls/sign_out", "").status() == 204
  _ = author.send(Server.memoirs.correct_birth_year(Edit.of(1942, 1941)))
  (relative, relative_id) = relative_of(author, "kin-{name}")
  move = remember(author, "The move of {name}", :in_year(1960), [relative_id])
  _ = remember(author, "The shop of {name}", years_after(2, move))
  _ = send_question(relative, author, :home, "Why did {name} move?")
  saved = author.send(Server.memories.open(move)).saved.details
  _ = author.send(Server.memories.correct(move, Edit.of(saved, Details {
    ..saved,
    when: :in_year(1961),
  })))

  Customer { people: [author, relative], refused: [(signed_out, "/_calls/account/my_name")] }
}
