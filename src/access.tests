import calls { Edit, Seen }
import server/access_test { Customer }
import server/request_search
import server/scenarios { TestClient, anonymous }
import server/two_worlds
import ./account { joined }
import ./cast {
  answer, details, grandmother, memoir_of, redating, relative_of, remember, send_question,
  years_after,
}
import ./family
import ./main { play }
import ./memoirs
import ./memories { Details }
import ./prompts
import ./questions

// ## Between families

// This fails if one family can see or change what's another's, or if someone who was removed still
// can. It finds each export by itself.
test "each route keeps families apart" with scenarios {
  set_time_limit(5m)
  access_test.run(play, set_up_family, [
    :shared("/_calls/account/join"),
    :shared("/_calls/reset/*"),
    // These work for whoever has her link.
    :shared_input("/_calls/family/invitation", "memoir_id"),
    :shared_input("/_calls/family/ask_to_join", "memoir_id"),
    :outlives_removal("/_calls/family/invitation"),  // It has only her name.
  ])
}

test "no request breaks a rule or panics" (seed: request_search.Seed) with scenarios {
  set_time_limit(10m)
  request_search.run(play, seed, set_up_family, requests: 300)
}

// This is called for each of two families, on one server.
fn set_up_family(name: Str) -> Customer {
  (author, signed_out) = (grandmother(name), joined("old-{name}"))
  expect signed_out.post("/_calls/sign_out", "").status() == 204
  _ = author.send(Server.memoirs.correct_birth_year(Edit.of(1942, 1941)))
  ((kin, kin_id), (leaver, leaver_id)) =
    (relative_of(author, "kin-{name}"), relative_of(author, "left-{name}"))

  move = remember(author, "The move of {name}", :in_year(1960), [kin_id, leaver_id])
  _ = remember(author, "The shop of {name}", years_after(2, move), [leaver_id])
  _ = author.post_call(redating(author, move, :in_year(1961)))
  _ = answer(author, send_question(kin, author, :food, "Did {name} cook?"), "Soup", [kin_id])
  mistake = author.send(Server.memories.open(remember(author, "A slip of {name}", :in_year(1970))))
  author.send(Server.memories.delete(Seen.of(mistake.saved)))
  _ = send_question(kin, author, :home, "Why did {name} move?")

  Customer {
    people: [copy author, kin],
    refused: [(signed_out, "/_calls/account/my_name")],
    leavers: [(leaver, author.new_call(Server.family.remove(leaver_id)))],
  }
}

// ## Within a family
// Each of these plays a scene twice, changing only a secret, and fails if any route then sends an
// outsider something different.

test "nobody but its readers can tell that a memory exists" with scenarios {
  set_time_limit(5m)
  two_worlds.run(play, worlds => {
    rose = grandmother("Rose")
    ((lena, lena_id), (max, max_id)) = (relative_of(rose, "Lena"), relative_of(rose, "Max"))
    _ = remember(rose, "School", :in_year(1949), [lena_id, max_id])
    secret = Server.memories.write(none, details("The affair", :in_year(1945), [lena_id]))
    _ = worlds.secretly(
      owner: lena,
      outsiders: [copy max, joined("Eve"), anonymous()],
      () => rose.post_call(secret),
    )
    _ = remember(rose, "Paris", :in_year(1968), [max_id])
    _ = send_question(max, rose, :travel, "Why Paris?")
  })
}

test "a date doesn't show that it's counted from a memory that the reader hasn't got"
    with scenarios {
  set_time_limit(5m)
  two_worlds.run(play, worlds => {
    rose = grandmother("Rose")
    (max, max_id) = relative_of(rose, "Max")
    affair = remember(rose, "The affair", :in_year(1966))
    _ = worlds.secretly_either(
      owner: rose,
      outsiders: [max],
      () => rose.post_call(Server.memories.write(none, details("Paris", years_after(2, affair), [
        max_id,
      ]))),
      () => rose.post_call(Server.memories.write(none, details("Paris", :in_year(1968), [max_id]))),
    )
  })
}

test "an asker can't tell a declined question from one answered for someone else" with scenarios {
  set_time_limit(5m)
  two_worlds.run(play, worlds => {
    rose = grandmother("Rose")
    ((_, lena_id), (max, _)) = (relative_of(rose, "Lena"), relative_of(rose, "Max"))
    id = send_question(max, rose, :love, "Who was Pierre?")
    _ = worlds.secretly_either(
      owner: rose,
      outsiders: [max],
      () => rose.post_call(Server.memories.write(id, details("Pierre", :in_year(1966), [lena_id]))),
      () => rose.post_call(Server.prompts.decline(id)),
    )
  })
}

test "relatives can't tell what the others have asked" with scenarios {
  set_time_limit(5m)
  two_worlds.run(play, worlds => {
    rose = grandmother("Rose")
    ((lena, _), (max, _)) = (relative_of(rose, "Lena"), relative_of(rose, "Max"))
    asking = Server.questions.ask(memoir_of(rose), :love, "Who was Pierre?")
    _ = worlds.secretly(owner: rose, outsiders: [max], () => lena.post_call(asking))
  })
}
