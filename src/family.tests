import calls { Edit }
import tasks
import test_tabs { becomes_true, css, open_tab, wait }
import server/saved_state
import server/scenarios { anonymous, kill, move_clock, start }
import ./account { join_by_form, joined }
import ./books
import ./cast {
  answer, asking_to_join, fill_in, grandmother, in_year, memoir_of, prompt_for, relative_of,
  remember, send_question, statuses, titles_for,
}
import ./main { play }
import ./memoirs
import ./prompts
import ./questions

test "a relative follows her link and asks, and she lets them in" with scenarios, test_tabs {
  play(() => {
    rose = grandmother("Rose")
    hers = rose.open_tab("/family")
    hers.click("Copy the link")
    path = "/join/{memoir_of(rose)}"
    expect hers.copied() is some(link) and link.starts_with("http") and link.ends_with(path)

    theirs = open_tab(path, browser: "phone")
    join_by_form(theirs, "Lena")
    theirs.click("Ask to join the family")
    expect theirs.is_visible("You've asked to join. Now it's up to Rose.")

    expect becomes_true(3s, () => hers.texts(css(".asking small")) == ["Lena@example.com"])
    expect hers.texts(css("nav .badge")) == ["1"]
    wait(1s)
    hers.click("Let in Lena")
    hers.click("Let them in")
    expect hers.texts(css(".members strong")) == ["Lena"] and hers.count(css(".asking")) == 0
    expect becomes_true(3s, () => theirs.is_visible("You're in the family."))
  })
}

test "someone she removes can't get back in by asking again" with scenarios, test_tabs {
  play(() => {
    rose = grandmother("Rose")
    ((sam, _), _, _) =
      (relative_of(rose, "Sam"), relative_of(rose, "Max"), relative_of(rose, "ida"))
    tab = rose.open_tab("/family")
    expect tab.texts(css(".members strong")) == ["ida", "Max", "Sam"]
    tab.click("Remove Sam")
    tab.click("Remove them")
    expect tab.texts(css(".members strong")) == ["ida", "Max"]

    expect sam.send(Server.family.ask_to_join(memoir_of(rose))) fails e
      and e.message == "You can't ask again, but Rose can still let you in."
    expect rose.send(Server.family.asking_count()) == 0
    expect sam.send(Server.family.invitation(memoir_of(rose))).progress is :turned_away
  })
}

test "nobody else lets people in, and she can't add someone who hasn't asked" with scenarios {
  play(() => {
    (rose, eve) = (grandmother("Rose"), grandmother("Eve"))
    ((lena, _), eve_id) = (relative_of(rose, "Lena"), memoir_of(eve))
    expect rose.send(Server.family.let_in(eve_id)) fails e and e.kind is :not_found

    eve.send(Server.family.ask_to_join(memoir_of(rose)))
    expect eve.send(Server.family.let_in(eve_id)) fails e and e.kind is :not_found
    expect lena.send(Server.family.let_in(eve_id)) fails e and e.kind is :not_found
    expect rose.send(Server.family.mine()).members.map(person => person.name) == ["Lena"]
  })
}

test "a link has to lead to someone else's memoir" with scenarios {
  play(() => {
    rose = grandmother("Rose")
    expect rose.send(Server.family.ask_to_join(memoir_of(rose))) fails e
      and e.message == "This is your own memoir."
    expect joined("Max").send(Server.family.ask_to_join("nobody")) fails e
      and e.message == "That link doesn't lead to a memoir."
    expect anonymous().send(Server.family.invitation(memoir_of(rose))) fails e
      and e.kind is :signed_out
  })
}

test "she turns someone away and changes her mind, and a late refusal doesn't remove them"
    with scenarios, test_tabs {
  play(() => {
    rose = grandmother("Rose")
    max = asking_to_join(rose, "Max")
    late = Server.family.turn_away(rose.send(Server.family.mine()).asking[0].id)
    tab = rose.open_tab("/family")
    tab.click("Turn away Max")
    tab.click("Turn them away")
    expect max.open_tab("/join/{memoir_of(rose)}").has_text(css("main"), "have a word with Rose")

    tab.click("People you've turned away or removed")
    tab.click("Let in Max")
    tab.click("Let them in")
    expect rose.send(late) fails e and e.message == "You've already let them in."
    expect tab.texts(css(".members strong")) == ["Max"]
  })
}

// ## Asking first

fn names_in(rose: scenarios.TestClient) -> List<List<Text>> {
  family = rose.send(Server.family.mine())
  [family.asking, family.members, family.turned_away].map(people => people.map(it => it.name))
}

fn press_twice(tab: test_tabs.BrowserTab, x: F64, y: F64) {
  html = tab.bounding_box(css("html"))
  tab.point_at(css("html"), x - html.x, y - html.y)
  for _ in 0..2 {
    tab.pointer_down()
    tab.pointer_up()
    wait(700ms)
  }
}

test "a second press on the same spot doesn't decide about the next person"
    with scenarios, test_tabs {
  set_time_limit(2m)
  button = each("Let in Anna", "Turn away Anna")
  play(() => {
    rose = grandmother("Rose")
    for name in ["Anna", "Ben"] { _ = asking_to_join(rose, name) }
    tab = rose.open_tab("/family")
    spot = tab.bounding_box(button)
    press_twice(tab, spot.x + spot.width / 2.0, spot.y + spot.height / 2.0)
    expect names_in(rose) == [["Anna", "Ben"], [], []]
  })
}

test "a second press isn't a yes, even if that button has opened under her finger"
    with scenarios, test_tabs {
  set_time_limit(2m)
  play(() => {
    rose = grandmother("Rose")
    _ = asking_to_join(rose, "Anna", email: "anna@example.com")
    tab = rose.open_tab("/family")
    tab.resize(600, 800)
    spot = tab.bounding_box("Let in Anna")
    tab.click("Let in Anna")
    below = tab.bounding_box("Let them in").y - spot.y
    tab.press("escape")

    // The dialog is in the middle of the window, so this height brings the two buttons together.
    tab.resize(600, (800.0 - 2.0 * below).to_int_clamped(200, 2000))
    wait(2s)
    press_twice(tab, spot.x + spot.width / 2.0, spot.y + spot.height / 2.0)
    expect names_in(rose) == [["Anna"], [], []] and tab.bounding_box("Let them in").overlaps(spot)

    wait(2s)
    tab.pointer_down()
    tab.pointer_up()
    expect names_in(rose) == [[], ["Anna"], []]
  })
}

test "letting in and turning away each ask first, by name and address" with scenarios, test_tabs {
  play(() => {
    rose = grandmother("Rose")
    _ = (
      asking_to_join(rose, "Anna", email: "anna@example.com"),
      asking_to_join(rose, "Ben", email: "b\u{435}n@example.com"),
    )
    tab = rose.open_tab("/family")
    steps: List<(Text, Text, Text, Text, List<List<Text>>)> = [
      (
        "Let in Anna",
        "Let Anna into your family?",
        "anna@example.com",
        "Let them in",
        [["Ben"], ["Anna"], []],
      ),
      (
        "Turn away Ben",
        "Turn Ben away?",
        "b[U+0435]n@example.com",
        "Turn them away",
        [[], ["Anna"], ["Ben"]],
      ),
      (
        "Let in Ben",
        "Let Ben into your family?",
        "b[U+0435]n@example.com",
        "Let them in",
        [[], ["Anna", "Ben"], []],
      ),
    ]

    for (button, question, address, yes, after) in steps {
      if button == "Let in Ben" { tab.click("People you've turned away or removed") }
      before = names_in(rose)
      for answer in ["Cancel", yes] {
        tab.click(button)
        expect tab.has_text(css("dialog"), question) and tab.has_text(css("dialog"), address)
        expect names_in(rose) == before
        tab.click(answer)
      }

      expect names_in(rose) == after
    }
  })
}

test "a no to removing, catching up or declining changes nothing" with scenarios, test_tabs {
  play(() => {
    rose = grandmother("Rose")
    ((lena, lena_id), (max, _)) = (relative_of(rose, "Lena"), relative_of(rose, "Max"))
    _ = remember(rose, "The farm", in_year(1950), [lena_id])
    _ = send_question(lena, rose, :food, "Soup?")
    tab = rose.open_tab("/family")
    tab.click("Remove Lena")
    expect tab.has_text(css("dialog"), "Remove Lena from your family?")
    tab.click("Cancel")

    tab.click("Choose memories for Max")
    tab.click("Tick what everyone else can read")
    expect tab.has_text(css("dialog"), "Let Max read 1 more memory?")
    tab.click("Cancel")

    tab.click("This week")
    tab.click("Show me the next one")
    tab.click("I'd rather not")
    tab.click("Don't ask me this question")
    expect tab.has_text(css("dialog"), "Leave this question unanswered?")
    tab.click("Cancel")

    expect titles_for(lena, rose) == ["The farm"] and titles_for(max, rose).is_empty()
    expect tab.texts(css("h1")) == ["Soup?"] and prompt_for(rose) == "Lena: Soup?"
  })
}

// ## Addresses that look alike

test "a stranger whose address has a Cyrillic letter can't pass for Lena"
    with scenarios, test_tabs {
  play(() => {
    rose = grandmother("Rose")
    _ = asking_to_join(rose, "Lena", email: "lena@example.com")
    lena_id = copy rose.send(Server.family.mine()).asking[0].id
    rose.send(Server.family.let_in(lena_id))
    stranger = asking_to_join(rose, "Lena", email: "lena@ex\u{430}mple.com")
    stranger_id = copy rose.send(Server.family.mine()).asking[0].id
    spelled: Text = "lena@ex[U+0430]mple.com"

    tab = rose.open_tab("/family")
    expect tab.texts(css(".asking small")) == [spelled]
    tab.click("Let in Lena")
    expect tab.has_text(css("dialog"), spelled)
    tab.click("Let them in")
    expect tab.texts(css(".members small")) == ["lena@example.com", spelled]

    _ = send_question(stranger, rose, :money, "Where are your savings?")
    tab.visit("/")
    expect tab.texts(css(".asker .address")) == [spelled]
    tab.click("I'd rather not")
    tab.click("Stop this person's questions")
    expect tab.has_text(css("dialog"), "Lena ({spelled})")
    tab.click("Cancel")
    tab.click("Write my answer")
    expect tab.texts(css(".address")) == [spelled, "lena@example.com", spelled]

    _ = remember(rose, "Wedding", in_year(1965), [stranger_id])
    tab.visit("/book")
    expect tab.texts(css(".readers")) == ["For Lena ({spelled})"]
    tab.visit("/family/{stranger_id}")
    expect tab.texts(css("h1, .address")) == ["Lena ({spelled})'s book", spelled]
    tab.visit("/family/{lena_id}")
    expect tab.texts(css(".selection small")) == ["1965 · Lena ({spelled}) can read it"]
    expect not tab.received_text().contains("\u{430}")
  })
}

test "whatever their address, people join, sign in and get mail with it" with scenarios, test_tabs {
  (email, shown) = each(
    ("l\u{435}na@example.com", "l[U+0435]na@example.com"),
    ("oma@m\u{fc}ller.de", "oma@m[U+00FC]ller.de"),
    ("\u{1f339}@example.com", "[U+1F339]@example.com"),
    ("l.e-n_a+x@mail.example.co.uk", "l.e-n_a+x@mail.example.co.uk"),
  )

  play(() => {
    rose = grandmother("Rose")
    _ = asking_to_join(rose, "Oma", email)
    expect rose.open_tab("/family").texts(css(".asking small")) == [shown]

    // It's saved as they gave it, just as those from earlier releases are.
    expect scenarios.stored_rows("memberships")[0].value.contains(email)
    anonymous().send(Server.account.sign_in(email, "a-password"))
  })
}

test "nobody can join with an address that's another's spelled out" with scenarios {
  email = each("l[U+0435]na@example.com", "\"l[U+0435]na\"@example.com", "oma@m[U+00FC]ller.de")
  play(() => {
    expect anonymous().send(Server.account.join("Lena", email, "a-password", none)) fails e
      and e.message == "That isn't a valid email address."
  })
}

// ## Stopping one person's questions

const not_taking = "Rose isn't taking questions from you just now."

test "a stop sets aside all his waiting questions, and changes no book and nothing of Lena's"
    with scenarios, test_tabs {
  play(() => {
    rose = grandmother("Rose")
    ((max, max_id), (lena, lena_id)) = (relative_of(rose, "Max"), relative_of(rose, "Lena"))
    _ = answer(rose, send_question(max, rose, :food, "Soup?"), "Barley", [max_id, lena_id])
    rose.send(Server.prompts.put_off(send_question(max, rose, :work, "Job?")))
    _ = (send_question(max, rose, :home, "Farm?"), send_question(lena, rose, :food, "Bread?"))
    (reading, listing) =
      (Server.books.read(memoir_of(rose)), Server.questions.mine(memoir_of(rose)))
    (his_book, her_book, her_list) = (max.send(reading), lena.send(reading), lena.send(listing))

    tab = rose.open_tab("/")
    tab.click("Show me the next one")
    for choice in ["Cancel", "Stop their questions"] {
      expect tab.texts(css("h1")) == ["Farm?"]
      tab.click("I'd rather not")
      tab.click("Stop this person's questions")
      tab.click(choice)
    }

    expect tab.texts(css("h1")) == ["Bread?"]
    his = max.open_tab("/books/{memoir_of(rose)}/ask")
    expect his.is_visible(not_taking) and his.count(css("form")) == 0
    expect his.texts(css(".sent .story, .sent .badge"))
      == ["Farm?", "Set aside", "Job?", "Set aside", "Soup?", "Answered"]
    expect max.send(reading) == his_book and his_book.pages[0].asked?.text == "Soup?"

    move_clock(192h)
    expect lena.send(reading) == her_book and lena.send(listing) == her_list
    rose.send(Server.prompts.decline(her_list.sent[0].id))
    expect prompt_for(rose) == "1942 to 1951"
  })
}

test "a form that was already open is refused, but he still gets memories and asks elsewhere"
    with scenarios, test_tabs {
  play(() => {
    (rose, ida) = (grandmother("Rose"), grandmother("Ida"))
    (max, max_id) = relative_of(rose, "Max")
    max.send(Server.family.ask_to_join(memoir_of(ida)))
    ida.send(Server.family.let_in(max_id))

    // His page is offline as she stops him, so it still has the form.
    his = max.open_tab("/books/{memoir_of(rose)}/ask")
    his.type("What would you like to know?", "Soup?")
    his.click("Food and cooking")
    his.set_network(:offline)
    rose.send(Server.family.stop_questions(max_id))
    his.click("Send the question")
    his.set_network(:ok)
    wait(1m)
    expect his.is_visible(not_taking) and his.count(css("form")) == 0
    expect send_question(max, rose, :food, "Soup?") fails e and e.message == not_taking
    expect statuses(max, rose).is_empty()

    _ = remember(rose, "Snow", in_year(1947), [max_id])
    expect titles_for(max, rose) == ["Snow"]
    _ = send_question(max, ida, :food, "Soup?")
    expect prompt_for(ida) == "Max: Soup?"
  })
}

test "a stop outlasts a new name, a removal and a restart, until she ends it"
    with scenarios, test_tabs {
  play(() => {
    rose = grandmother("Rose")
    ((max, _), _) = (relative_of(rose, "Max"), relative_of(rose, "Lena"))
    _ = send_question(max, rose, :food, "Soup?")
    tab = rose.open_tab("/family")
    tab.click("Stop questions from Max")
    expect tab.has_text(css("dialog"), "Max (Max@example.com)")
    tab.click("Stop their questions")
    expect tab.texts(css(".members strong, .members .badge"))
      == ["Lena", "Max", "Questions stopped"]

    _ = max.send(Server.account.rename(Edit.of("Max", "Moritz")))
    tab.reload()
    tab.click("Remove Moritz")
    tab.click("Remove them")
    tab.click("People you've turned away or removed")
    expect tab.texts(css("details strong, details .badge")) == ["Moritz", "Questions stopped"]
    tab.click("Let in Moritz")
    tab.click("Let them in")
    kill()
    start([])
    expect send_question(max, rose, :food, "Bread?") fails e and e.message == not_taking

    tab.reload()
    tab.click("Allow questions from Moritz")
    expect tab.count(css(".stopped")) == 0
    _ = send_question(max, rose, :food, "Bread?")
    expect prompt_for(rose) == "Moritz: Bread?" and statuses(max, rose) == [:waiting, :set_aside]
  })
}

test "no relative can start or end a stop" with scenarios {
  have_memoirs = each(false, true)
  play(() => {
    rose = grandmother("Rose")
    ((max, max_id), (lena, _)) = (relative_of(rose, "Max"), relative_of(rose, "Lena"))
    if have_memoirs {
      for kin in [copy max, copy lena] { kin.send(Server.memoirs.start(1990)) }
    }

    expect lena.send(Server.family.stop_questions(max_id)) fails e and e.kind is :not_found
    _ = send_question(max, rose, :food, "Soup?")
    expect prompt_for(rose) == "Max: Soup?"

    rose.send(Server.family.stop_questions(max_id))
    expect max.send(Server.family.allow_questions(max_id)) fails e and e.kind is :not_found
    expect lena.send(Server.family.allow_questions(max_id)) fails e and e.kind is :not_found
    expect send_question(max, rose, :food, "Bread?") fails e and e.message == not_taking
  })
}

test "if she stops someone while she's answering them, her memory is saved without the question"
    with scenarios, test_tabs {
  is_heard = each(false, true)
  play(() => {
    rose = grandmother("Rose")
    (max, _) = relative_of(rose, "Max")
    writing = rose.open_tab("/write/question/{send_question(max, rose, :food, "Soup?")}")
    fill_in(writing, "Barley soup", 1950)
    writing.click("Max")
    if not is_heard { writing.set_network(:offline) }

    other = rose.open_tab("/family", browser: "tablet")
    other.click("Stop questions from Max")
    other.click("Stop their questions")
    wait(5s)
    expect writing.texts(css("h1")) == [if is_heard { "Write a memory" } else { "Soup?" }]
    writing.click("Save this memory")
    writing.set_network(:ok)
    expect becomes_true(1m, () => writing.address() == "/")
    expect max.send(Server.books.read(memoir_of(rose))).pages.map(page => (page.title, page.asked))
      == [("Barley soup", none)]
    expect statuses(max, rose) == [:set_aside]
  })
}

test "a question sent just as she stops its asker never reaches her" with scenarios {
  play(() => {
    rose = grandmother("Rose")
    (max, max_id) = relative_of(rose, "Max")
    asking = Server.questions.ask(memoir_of(rose), :food, "Soup?")
    _ = tasks.map_index(7, i => {
      if i == 3 {
        rose.post_call(Server.family.stop_questions(max_id))
      } else {
        max.post_call(asking)
      }
    })

    expect prompt_for(rose) == "1942 to 1951"
    rose.send(Server.family.allow_questions(max_id))
    expect prompt_for(rose) == "1942 to 1951"
  })
}

// ## The size of a family

test "a family holds 200 relatives, not counting those who are asking or were removed"
    with scenarios, test_tabs {
  set_time_limit(5m)
  play(() => {
    rose = grandmother("Rose")
    ((_, lena_id), (_, max_id)) = (relative_of(rose, "Lena"), relative_of(rose, "Max"))
    for number in 3..=200 { _ = relative_of(rose, "Kin{number}") }
    rose.send(Server.family.stop_questions(lena_id))
    _ = asking_to_join(rose, "Sam")
    full = rose.send(Server.family.mine())

    message = "A family holds 200 relatives, and yours is full. Remove someone to make room."
    tab = rose.open_tab("/family")
    tab.click("Let in Sam")
    tab.click("Let them in")
    expect rose.send(Server.family.mine()).members.size == 200
    expect tab.is_visible(message) and tab.texts(css(".asking strong")) == ["Sam"]
    rose.send(Server.family.let_in(lena_id))
    expect rose.send(Server.family.mine()) == full

    rose.send(Server.family.remove(max_id))
    rose.send(Server.family.let_in(full.asking[0].id))
    expect rose.send(Server.family.let_in(max_id)) fails e and e.message == message

    // Two who are let in at once can't both have the last place.
    rose.send(Server.family.remove(lena_id))
    ids = [lena_id, max_id]
    replies = tasks.map_index(2, i => rose.post_call(Server.family.let_in(ids[i])))
    expect replies.count(reply => reply.contains(message)) == 1
    expect rose.send(Server.family.mine()).members.size == 200
  })
}

test "a family that was already larger keeps everyone, and can only shrink" {
  var db = state.empty(), tx = saved_state.fake_tx("rose", Moment.epoch(), 0)
  db.memoirs.insert("rose", state.Memoir { birth_year: 1942 })
  for number in 0..202 {
    db.memberships.insert(("rose", "{number}"), Membership { email: "", standing: :member })
  }

  (rose, before) = (backend.fake_user("rose"), copy db)
  let_in(rose, edit db, "0")
  remove(rose, edit db, edit tx, "1")
  expect let_in(rose, edit db, "1") fails calls.CallError(e) and e.message.contains("200")
  saved_state.run_rules(before, db, edit tx)
  expect tx.broken_rule is none and mine(rose, db).members.size == 201
}

test "the longest names fit each screen, and she can stop someone who has one"
    with scenarios, test_tabs {
  set_time_limit(5m)
  play(() => {
    rose = grandmother("Rose")
    (max, max_id) = relative_of(rose, "Max")
    _ = rose.send(Server.account.rename(Edit.of("Rose", "M".repeat(100))))
    _ = max.send(Server.account.rename(Edit.of("Max", "W".repeat(100))))
    memory_id = answer(rose, send_question(max, rose, :food, "Soup?"), "Barley", [max_id])
    question_id = send_question(max, rose, :work, "Job?")
    rose.send(Server.memoirs.close_subject(:war))
    (hers, his, book) = (rose.open_tab("/"), max.open_tab("/"), "/books/{memoir_of(rose)}")
    expect_to_fit(hers, ["/write/question/{question_id}", "/book", "/book/{memory_id}", "/family"])
    expect_to_fit(his, ["/", book, "{book}/ask", "/join/{memoir_of(rose)}"])

    hers.visit("/")
    hers.click("Show me the next one")
    expect not hers.overflows_horizontally(css("html"))
    hers.click("I'd rather not")
    hers.click("Stop this person's questions")
    expect not hers.overflows_horizontally(css("dialog"))
    hers.click("Stop their questions")
    expect statuses(max, rose) == [:set_aside, :answered(0)]
    expect_to_fit(hers, ["/family", "/family/{max_id}"])
    expect_to_fit(his, ["{book}/ask"])
  })
}

fn expect_to_fit(tab: test_tabs.BrowserTab, paths: [Text]) {
  for width in [1100, 390] {
    tab.resize(width, 800)
    for path in paths {
      tab.visit(path)
      expect (path, width, tab.overflows_horizontally(css("html"))) == (path, width, false)
    }
  }
}
