import calls { Edit, Seen }
import server/access_test { Customer }
import server/request_search
import server/scenarios { TestClient, anonymous }
import server/two_worlds
import ../share/subjects { Subject }
import ./account { joined, reset_password, sign_out }
import ./cast {
  answer, asking_to_join, details, grandmother, in_year, memoir_of, months_after, redating,
  relative_of, remember, send_question, years_after,
}
import ./family
import ./hints
import ./main { play }
import ./memoirs
import ./memories { Details, Saved }
import ./prompts
import ./questions
import ./sharing
import ./books

// ## Between families

// This fails if one family can see or change what's another's, or if someone who was removed still
// can. It finds each export by itself.
test "each route keeps families apart" with scenarios {
  set_time_limit(5m)
  access_test.run(play, set_up_for_access, [
    :shared("/_calls/account/join"),
    :shared("/_calls/reset/*"),
    // These work for whoever has her link.
    :shared_input("/_calls/family/invitation", "memoir_id"),
    :shared_input("/_calls/family/ask_to_join", "memoir_id"),
    :outlives_removal("/_calls/family/invitation"),  // It has only her name.
  ])
}

test "no request breaks a rule or panics" (seed: request_search.Seed) with scenarios {
  set_time_limit(10m)
  request_search.run(play, seed, set_up_for_search, requests: 300)
}

// This is called for each of two families, on one server.
fn set_up_family(name: Str) -> Customer {
  (author, signed_out) = (grandmother(name), joined("old-{name}"))
  sign_out(signed_out)
  _ = author.send(Server.memoirs.correct_birth_year(Edit.of(1942, 1941)))
  ((kin, kin_id), (leaver, leaver_id)) =
    (relative_of(author, "kin-{name}"), relative_of(author, "left-{name}"))

  move = remember(author, "The move of {name}", in_year(1960), [kin_id, leaver_id])
  _ = remember(author, "The shop of {name}", years_after(2, move), [leaver_id])
  soup = answer(author, send_question(kin, author, :food, "Did {name} cook?"), "Soup", [kin_id])
  author.send(Server.memories.swap(move, soup))
  mistake = author.send(Server.memories.open(remember(author, "A slip of {name}", in_year(1970))))
  author.send(Server.memories.delete(Seen.of(mistake.saved)))
  _ = send_question(kin, author, :home, "Why did {name} move?")

  Customer {
    people: [copy author, kin],
    refused: [(signed_out, "/_calls/account/my_name")],
    leavers: [(leaver, author.new_call(Server.family.remove(leaver_id)))],
  }
}

// This adds what the access test can't make up. It does make up its own corrections, and couldn't
// try one of ours as someone who was removed.
fn set_up_for_access(name: Str) -> Customer {
  customer = set_up_family(name)
  (author, kin) = (customer.people[0], customer.people[1])
  leaver_id = author.send(Server.family.mine()).members[1].id
  missed = author.send(Server.sharing.for_relative(leaver_id)).missed
  author.send(Server.sharing.catch_up(leaver_id, Seen.of(missed)))

  // She's a relative too, so that her shelf has a book on it.
  kin.send(Server.memoirs.start(1970))
  author.send(Server.family.ask_to_join(memoir_of(kin)))
  kin.send(Server.family.let_in(memoir_of(author)))
  _ = remember(kin, "The bike of {name}", in_year(1980), [memoir_of(author)])
  _ = asking_to_join(author, "new-{name}")

  // Left to itself, the test would reach the limit of ten questions before it had tried each
  // subject.
  for subject in Subject.all {
    id = send_question(author, kin, subject, "Where did {name} ride?")
    author.send(Server.questions.take_back(memoir_of(kin), id))
  }

  customer
}

// The search starts from the set-up's requests, so this adds some that it seldom makes up.
fn set_up_for_search(name: Str) -> Customer {
  customer = set_up_family(name)
  author = customer.people[0]
  move = author.send(Server.books.mine()).pages[0].id
  _ = author.send(redating(author, move, in_year(1961)))
  _ = author.send(Server.account.rename(Edit.of(Text(name), "Oma {name}")))
  reset_password(anonymous(), "old-{name}", "another-password")
  customer
}

test "neither a relative nor someone she removed can change her memories, even by their ids"
    with scenarios {
  is_removed = each(false, true)
  play(() => {
    rose = grandmother("Rose")
    ((lena, lena_id), (sam, sam_id)) = (relative_of(rose, "Lena"), relative_of(rose, "Sam"))
    move = remember(rose, "The move", in_year(1960), [lena_id, sam_id])
    _ = remember(rose, "The shop", years_after(2, move), [lena_id])
    rose.send(Server.family.remove(sam_id))
    (saved, before) = (rose.send(Server.memories.open(move)).saved, rose.send(Server.books.mine()))

    // With a memoir of their own, they get past the first check.
    (caller, caller_id) = if is_removed { (copy sam, sam_id) } else { (lena, lena_id) }
    caller.send(Server.memoirs.start(1990))
    forged = Details { ..saved.details, text: "Forged.", readers: [] }
    deleted = "That memory has been deleted."
    expect caller.send(Server.memories.correct(move, Edit.of(saved.details, forged))) fails e
      and e.message == deleted
    expect caller.send(Server.memories.delete(Seen.of(saved))) fails e and e.message == deleted
    expect caller.send(Server.sharing.choose(move, caller_id, true)) fails e
      and e.message == deleted
    expect caller.send(Server.sharing.catch_up(caller_id, Seen.of([move]))) fails e
      and e.code == "changed_elsewhere"
    expect remember(caller, "Mine", years_after(1, move)) fails e
      and e.message == "The memory that you're counting from has been deleted. Choose another."

    expect rose.send(Server.books.mine()) == before
    expect sam.send(Server.books.read(memoir_of(rose))) fails e and e.kind is :not_found
  })
}

// ## Within a family
// Each of these plays a scene twice, changing only a secret, and fails if any route then sends an
// outsider something different.

test "nobody but its readers can tell that a memory exists" with scenarios {
  set_time_limit(5m)
  two_worlds.run(play, worlds => {
    rose = grandmother("Rose")
    ((lena, lena_id), (max, max_id)) = (relative_of(rose, "Lena"), relative_of(rose, "Max"))
    _ = remember(rose, "School", in_year(1949), [lena_id, max_id])
    secret = Server.memories.write(none, details("The affair", in_year(1945), [lena_id]))
    outsiders: List<TestClient> = [copy max, joined("Eve"), anonymous()]
    _ = worlds.secretly(owner: lena, outsiders: outsiders, () => rose.post_call(secret))
    for at, outsider in outsiders { reset_someone(outsider, "Kim{at}") }
    paris = remember(rose, "Paris", in_year(1968), [max_id])
    rose.send(Server.memories.swap(paris, remember(rose, "Rome", in_year(1968), [max_id])))
    _ = send_question(max, rose, :travel, "Why Paris?")
  })
}

// Her childhood is the thinnest decade only so long as the secret isn't counted.
test "a hint doesn't show that a hidden memory has filled its decade" with scenarios {
  set_time_limit(5m)
  two_worlds.run(play, worlds => {
    rose = grandmother("Rose")
    ((lena, lena_id), (max, max_id)) = (relative_of(rose, "Lena"), relative_of(rose, "Max"))
    _ = remember(rose, "The dance", in_year(1958), [lena_id, max_id])
    secret = Server.memories.write(none, details("The cellar", in_year(1945), [lena_id]))
    _ = worlds.secretly(owner: lena, outsiders: [copy max], () => rose.post_call(secret))
    expect max.send(Server.hints.mine(memoir_of(rose)))?.decade.first_year == 1942
    carry_on(rose, max)
  })
}

test "a reset that succeeds has the same reply with a hidden memory and without" with scenarios {
  set_time_limit(5m)
  name = each("Rose", "Max")
  two_worlds.run(play, worlds => {
    (rose, visitor) = (grandmother("Rose"), anonymous())
    ((lena, lena_id), (_, max_id)) = (relative_of(rose, "Lena"), relative_of(rose, "Max"))
    _ = remember(rose, "School", in_year(1949), [lena_id, max_id])
    secret = Server.memories.write(none, details("The affair", in_year(1945), [lena_id]))
    _ = worlds.secretly(owner: lena, outsiders: [copy visitor], () => rose.post_call(secret))
    reset_password(visitor, name, "another-password")
  })
}

test "a date doesn't show that it's counted from a memory that the reader hasn't got"
    with scenarios {
  set_time_limit(5m)
  two_worlds.run(play, worlds => {
    rose = grandmother("Rose")
    (max, max_id) = relative_of(rose, "Max")
    affair = remember(rose, "The affair", in_year(1966))
    _ = worlds.secretly_either(
      owner: rose,
      outsiders: [copy max],
      () => rose.post_call(Server.memories.write(none, details("Paris", years_after(2, affair), [
        max_id,
      ]))),
      () => rose.post_call(Server.memories.write(none, details("Paris", in_year(1968), [max_id]))),
    )
    carry_on(rose, max)
  })
}

test "nor does a count of months, or the order that it leaves" with scenarios {
  set_time_limit(5m)
  two_worlds.run(play, worlds => {
    rose = grandmother("Rose")
    (lena, lena_id) = relative_of(rose, "Lena")
    hospital = remember(rose, "The hospital", in_year(1970, :november))
    (counted, outright) = (
      details("Coming home", months_after(3, hospital), [lena_id]),
      details("Coming home", in_year(1971, :february), [lena_id]),
    )

    _ = worlds.secretly_either(
      owner: rose,
      outsiders: [copy lena],
      () => rose.post_call(Server.memories.write(none, counted)),
      () => rose.post_call(Server.memories.write(none, outright)),
    )
    _ = remember(rose, "The garden", in_year(1971, :february), [lena_id])
    carry_on(rose, lena)
  })
}

// Lena has a memoir of her own, so that she can try the swap herself.
test "nobody can tell of a swap unless they can read both memories" with scenarios {
  set_time_limit(5m)
  two_worlds.run(play, worlds => {
    rose = grandmother("Rose")
    ((lena, lena_id), (max, max_id)) = (relative_of(rose, "Lena"), relative_of(rose, "Max"))
    lena.send(Server.memoirs.start(1990))
    _ = remember(rose, "The farm", in_year(1950), [lena_id, max_id])
    quarrel = remember(rose, "The quarrel", in_year(1950), [max_id])
    fair = remember(rose, "The fair", in_year(1950), [lena_id, max_id])
    swapping = Server.memories.swap(quarrel, fair)
    _ = worlds.secretly(owner: max, outsiders: [copy lena], () => rose.post_call(swapping))
    _ = lena.post_call(swapping)
    harvest = remember(rose, "The harvest", in_year(1950), [lena_id])
    rose.send(Server.sharing.catch_up(max_id, Seen.of([harvest])))
    probe(lena, rose, rose.send(Server.memories.open(fair)).saved)
    carry_on(rose, lena)
  })
}

type Change = rewording | redating | unticking | deleting | catching_up | removing_its_reader

// Max has a memory that's dated from the hidden one, and a memoir of his own, so that he can try a
// storyteller's routes with her ids.
test "nobody but its readers can tell that a memory was changed or deleted" with scenarios {
  set_time_limit(5m)
  change = each(Change.all)
  two_worlds.run(play, worlds => {
    rose = grandmother("Rose")
    ((lena, lena_id), (max, max_id)) = (relative_of(rose, "Lena"), relative_of(rose, "Max"))
    max.send(Server.memoirs.start(1990))
    school = remember(rose, "School", in_year(1949), [lena_id, max_id])
    affair = answer(rose, send_question(max, rose, :love, "Who was Pierre?"), "Pierre", [lena_id])
    diary = remember(rose, "The diary", years_after(1, school), [lena_id])
    _ = remember(rose, "Paris", years_after(2, affair), [max_id])
    _ = remember(rose, "The shop", in_year(1970), [max_id])

    saved = rose.send(Server.memories.open(affair)).saved
    reworded = Details { ..saved.details, title: "The affair", text: "It lasted a summer." }
    (moving, missed) =
      (redating(rose, diary, in_year(1980)), rose.send(Server.sharing.for_relative(lena_id)).missed)
    _ = worlds.secretly(owner: lena, outsiders: [copy max], () => match change {
      :rewording =>
        rose.post_call(Server.memories.correct(affair, Edit.of(saved.details, reworded)))
      :redating => rose.post_call(moving)
      :unticking => rose.post_call(Server.sharing.choose(affair, lena_id, false))
      :deleting => rose.post_call(Server.memories.delete(Seen.of(saved)))
      :catching_up => rose.post_call(Server.sharing.catch_up(lena_id, Seen.of(missed)))
      :removing_its_reader => rose.post_call(Server.family.remove(lena_id))
    })

    probe(max, rose, saved)
    carry_on(rose, max)
  })
}

test "a memory that she unticks leaves no more trace than one that she deletes" with scenarios {
  set_time_limit(5m)
  two_worlds.run(play, worlds => {
    rose = grandmother("Rose")
    (max, max_id) = relative_of(rose, "Max")
    max.send(Server.memoirs.start(1990))
    affair = answer(rose, send_question(max, rose, :love, "Who was Pierre?"), "Pierre", [max_id])
    _ = remember(rose, "Paris", years_after(2, affair), [max_id])
    saved = rose.send(Server.memories.open(affair)).saved
    _ = worlds.secretly_either(
      owner: rose,
      outsiders: [copy max],
      () => rose.post_call(Server.sharing.choose(affair, max_id, false)),
      () => rose.post_call(Server.memories.delete(Seen.of(saved))),
    )
    probe(max, rose, saved)
    carry_on(rose, max)
  })
}

test "a reader can't tell whether their memory was moved by a hidden one" with scenarios {
  set_time_limit(5m)
  two_worlds.run(play, worlds => {
    rose = grandmother("Rose")
    (max, max_id) = relative_of(rose, "Max")
    affair = remember(rose, "The affair", in_year(1966))
    paris = remember(rose, "Paris", years_after(2, affair), [max_id])
    (hidden, own) = (redating(rose, affair, in_year(1970)), redating(rose, paris, in_year(1972)))
    _ = worlds.secretly_either(
      owner: rose,
      outsiders: [copy max],
      () => rose.post_call(hidden),
      () => rose.post_call(own),
    )
    carry_on(rose, max)
  })
}

// What she does next mustn't tell either, and it gives two_worlds a request to copy for each route.
fn carry_on(author: TestClient, outsider: TestClient) {
  author.send(Server.prompts.put_off(send_question(outsider, author, :food, "Soup?")))
  author.send(Server.prompts.decline(send_question(outsider, author, :money, "Your will?")))
  (snow, ice) = (remember(author, "Snow", in_year(1947)), remember(author, "Ice", in_year(1947)))
  author.send(Server.memories.swap(snow, ice))
  reset_someone(outsider, "Kim")
}

// A reset signs its owner out, so this makes a new account for it.
fn reset_someone(outsider: TestClient, name: Str) {
  _ = joined(name)
  reset_password(outsider, name, "another-password")
}

// Sends the writes that need an id and its contents to agree, which two_worlds can't make up.
fn probe(outsider: TestClient, author: TestClient, saved: Saved) {
  _ = outsider.post_call(Server.memories.correct(saved.id, Edit.of(saved.details, saved.details)))
  _ = outsider.post_call(Server.memories.delete(Seen.of(saved)))
  _ = outsider.post_call(Server.memories.swap(saved.id, saved.id))
  _ = outsider.post_call(Server.memories.write(none, details("Mine", years_after(1, saved.id))))
  _ = outsider.post_call(Server.sharing.catch_up(memoir_of(author), Seen.of([saved.id])))
}

test "an asker can't tell a declined question from one answered for someone else" with scenarios {
  set_time_limit(5m)
  two_worlds.run(play, worlds => {
    rose = grandmother("Rose")
    ((_, lena_id), (max, _)) = (relative_of(rose, "Lena"), relative_of(rose, "Max"))
    id = send_question(max, rose, :love, "Who was Pierre?")
    _ = worlds.secretly_either(
      owner: rose,
      outsiders: [copy max],
      () => rose.post_call(Server.memories.write(id, details("Pierre", in_year(1966), [lena_id]))),
      () => rose.post_call(Server.prompts.decline(id)),
    )
    carry_on(rose, max)
  })
}

test "relatives can't tell what the others have asked" with scenarios {
  set_time_limit(5m)
  two_worlds.run(play, worlds => {
    rose = grandmother("Rose")
    ((lena, _), (max, _)) = (relative_of(rose, "Lena"), relative_of(rose, "Max"))
    asking = Server.questions.ask(memoir_of(rose), :love, "Who was Pierre?")
    _ = worlds.secretly(owner: rose, outsiders: [copy max], () => lena.post_call(asking))
    carry_on(rose, max)
  })
}

test "no other relative can tell that she has stopped someone's questions" with scenarios {
  set_time_limit(5m)
  two_worlds.run(play, worlds => {
    rose = grandmother("Rose")
    ((lena, lena_id), (max, max_id)) = (relative_of(rose, "Lena"), relative_of(rose, "Max"))
    lena.send(Server.memoirs.start(1990))
    _ = answer(rose, send_question(max, rose, :food, "Soup?"), "Barley", [lena_id, max_id])
    _ = (send_question(max, rose, :work, "Job?"), send_question(lena, rose, :home, "Farm?"))
    stopping = Server.family.stop_questions(max_id)
    _ = worlds.secretly(owner: rose, outsiders: [copy lena], () => rose.post_call(stopping))
    carry_on(rose, lena)
  })
}
