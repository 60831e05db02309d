import calls { Edit }
import tasks
import test_tabs { css, wait }
import server/scenarios { TestClient, move_clock }
import ./cast {
  answer, fill_in, grandmother, in_year, life_of, memoir_of, prompt_for, relative_of, remember,
  send_question, titles_for,
}
import ./family
import ./main { play }
import ./memoirs

test "an invitation comes after two questions, or when none is waiting" with scenarios {
  play(() => {
    rose = grandmother("Rose")
    ((lena, _), (max, _)) = (relative_of(rose, "Lena"), relative_of(rose, "Max"))
    expect prompt_for(rose) == "1942 to 1951"

    (soup, bread) =
      (send_question(lena, rose, :food, "Soup?"), send_question(lena, rose, :food, "Bread?"))
    job = send_question(max, rose, :work, "Job?")
    expect prompt_for(rose) == "Lena: Soup?"
    _ = answer(rose, soup, "Soup")
    expect prompt_for(rose) == "Max: Job?"
    _ = answer(rose, job, "Job")
    expect prompt_for(rose) == "1942 to 1951"
    _ = remember(rose, "Snow", in_year(1947))
    expect prompt_for(rose) == "Lena: Bread?"
    _ = answer(rose, bread, "Bread")
    expect prompt_for(rose) == "1962 to 1971"
  })
}

test "a question that's put off comes back in a week, and a declined one never" with scenarios {
  play(() => {
    rose = grandmother("Rose")
    (lena, _) = relative_of(rose, "Lena")
    (soup, job) =
      (send_question(lena, rose, :food, "Soup?"), send_question(lena, rose, :work, "Job?"))
    rose.send(Server.prompts.put_off(soup))
    expect prompt_for(rose) == "Lena: Job?"
    rose.send(Server.prompts.decline(job))
    move_clock(167h)
    expect prompt_for(rose) == "1942 to 1951"
    move_clock(2h)
    expect prompt_for(rose) == "Lena: Soup?"
    expect rose.send(Server.prompts.put_off(job)) fails e
      and e.message == "That question is no longer waiting."
  })
}

test "with every subject closed, she's still invited to write, but about none of them"
    with scenarios {
  play(() => {
    rose = grandmother("Rose")
    (lena, _) = relative_of(rose, "Lena")
    id = send_question(lena, rose, :war, "Were you afraid?")
    rose.send(Server.prompts.put_off(id))
    for subject in Subject.all { rose.send(Server.memoirs.close_subject(subject)) }
    move_clock(200h)
    expect rose.send(Server.prompts.this_week())?.prompt is some(:invitation(it))
      and it.idea is none
    expect rose.send(Server.prompts.question(id)) is none
  })
}

test "a question sent just as she closes its subject never reaches her" with scenarios {
  play(() => {
    rose = grandmother("Rose")
    (lena, _) = relative_of(rose, "Lena")
    asking = Server.questions.ask(memoir_of(rose), :war, "Were you afraid?")
    _ = tasks.map_index(7, i => {
      if i == 3 {
        rose.post_call(Server.memoirs.close_subject(:war))
      } else {
        lena.post_call(asking)
      }
    })

    expect prompt_for(rose) == "1942 to 1951"
  })
}

test "a removed relative's questions go with them, and a relative can't decline one"
    with scenarios {
  play(() => {
    rose = grandmother("Rose")
    ((sam, sam_id), (max, _)) = (relative_of(rose, "Sam"), relative_of(rose, "Max"))
    (will, _) =
      (send_question(sam, rose, :money, "Your will?"), send_question(max, rose, :work, "Job?"))
    max.send(Server.memoirs.start(1990))
    expect max.send(Server.prompts.decline(will)) fails _
    expect max.send(Server.prompts.question(will)) is none and prompt_for(rose) == "Sam: Your will?"

    rose.send(Server.family.remove(sam_id))
    rose.send(Server.family.let_in(sam_id))
    expect prompt_for(rose) == "Max: Job?"
  })
}

// ## Through the page

test "she answers one question, and the next waits a week unless she asks for it"
    with scenarios, test_tabs {
  play(() => {
    rose = grandmother("Rose")
    (lena, _) = relative_of(rose, "Lena")
    _ = (send_question(lena, rose, :food, "Soup?"), send_question(lena, rose, :work, "Job?"))
    tab = rose.open_tab("/")
    expect tab.texts(css("h1")) == ["Soup?"] and not tab.received_text().contains("Job?")
    expect tab.texts(css(".asker strong, .asker .badge")) == ["Lena", "Food and cooking"]
    tab.click("Write my answer")
    expect tab.texts(css("h1")) == ["Soup?"]
    fill_in(tab, "Barley soup", 1950)
    expect tab.is_visible("Lena asked this, but will only see your answer if you tick their name.")
    tab.click("Lena")
    expect tab.count(css(".left-out")) == 0
    tab.click("Save this memory")
    expect tab.texts(css("h1")) == ["That's this week's memory."]
    expect lena.send(Server.questions.mine(memoir_of(rose))).sent[1].status is :answered(0)
    tab.click("Show me the next one")
    expect tab.texts(css("h1")) == ["Job?"]

    move_clock(167h)
    tab.reload()
    expect tab.texts(css("h1")) == ["That's this week's memory."]
    move_clock(2h)
    tab.reload()
    expect tab.texts(css("h1")) == ["Job?"]
  })
}

test "she puts off one question, declines another, and closes a third's subject"
    with scenarios, test_tabs {
  play(() => {
    rose = grandmother("Rose")
    (lena, _) = relative_of(rose, "Lena")
    for (subject, text) in [
      (Subject.food, "Soup?"),
      (Subject.money, "Will?"),
      (Subject.home, "Flat?"),
      (Subject.home, "Farm?"),
    ] {
      _ = send_question(lena, rose, subject, text)
    }

    tab = rose.open_tab("/")
    tab.click("Another week")
    expect tab.texts(css("h1")) == ["Will?"]
    tab.click("I'd rather not")
    tab.click("Don't ask me this question")
    tab.click("Set it aside")
    expect tab.texts(css("h1")) == ["Flat?"]
    tab.click("I'd rather not")
    tab.click("Close “Homes and moving” for good")
    tab.click("Close it for good")

    // The first idea for a childhood is about her home, so that's passed over too.
    expect tab.texts(css(".prompt .asker, .prompt h1, .idea em")) == [
      "1942 to 1951: no memories yet",
      "Tell us about your childhood.",
      "What did you play, and where?",
    ]
    expect lena.send(Server.questions.mine(memoir_of(rose))).sent.map(it => (it.text, it.status))
      == [("Farm?", :set_aside), ("Flat?", :set_aside), ("Will?", :set_aside), ("Soup?", :waiting)]
  })
}

test "she can end a relative's questions about a closed subject, and leave them their book"
    with scenarios, test_tabs {
  play(() => {
    rose = grandmother("Rose")
    (max, max_id) = relative_of(rose, "Max")
    _ = remember(rose, "Snow", in_year(1947), [max_id])
    rose.send(Server.memoirs.close_subject(:war))
    war = "What did you see in the war?"
    rose.send(Server.prompts.decline(send_question(max, rose, :food, war)))
    _ = send_question(max, rose, :food, war)

    tab = rose.open_tab("/")
    tab.click("Show me the next one")
    expect tab.texts(css("h1")) == [war]
    tab.click("I'd rather not")
    tab.click("Stop this person's questions")
    expect tab.has_text(css("dialog"), "Max (Max@example.com)")
    tab.click("Stop their questions")

    expect send_question(max, rose, :food, war) fails e
      and e.message == "Rose isn't taking questions from you just now."
    expect tab.texts(css("h1")) == ["Tell us about your teens."]
    expect titles_for(max, rose) == ["Snow"]
  })
}

test "she takes up an invitation, or skips it for a question" with scenarios, test_tabs {
  play(() => {
    rose = grandmother("Rose")
    (lena, _) = relative_of(rose, "Lena")
    _ = remember(rose, "Snow", in_year(1947))
    for text in ["One?", "Two?"] {
      _ = answer(rose, send_question(lena, rose, :food, text), text)
    }

    tab = rose.open_tab("/")
    tab.click("Show me the next one")
    expect not tab.is_visible("A question instead")
    tab.click("Write about those years")
    expect tab.texts(css(".asker, h1"))
      == ["1962 to 1971: no memories yet", "Tell us about your twenties."]

    _ = send_question(lena, rose, :food, "Three?")
    tab.click("Finish later")
    tab.click("Show me the next one")
    tab.click("A question instead")
    expect tab.texts(css("h1")) == ["Three?"]
  })
}

test "her answer is saved even if the question is taken back while she writes"
    with scenarios, test_tabs {
  play(() => {
    rose = grandmother("Rose")
    (lena, _) = relative_of(rose, "Lena")
    id = send_question(lena, rose, :food, "Soup?")
    tab = rose.open_tab("/")
    tab.click("Write my answer")
    fill_in(tab, "Barley soup", 1950)
    tab.click("Finish later")
    lena.send(Server.questions.take_back(memoir_of(rose), id))
    wait(5s)
    tab.click("Go back to it.")
    expect tab.texts(css("h1")) == ["Write a memory"]
    tab.click("Save this memory")
    expect life_of(rose) == ["1950 Barley soup"] and not tab.is_visible("Go back to it.")
  })
}

test "the map counts each decade's memories, and follows a corrected birth"
    with scenarios, test_tabs {
  play(() => {
    rose = grandmother("Rose")
    for year in [1940, 1951, 1952, 1952, 1961, 2027] { _ = remember(rose, "{year}", in_year(year)) }

    tab = rose.open_tab("/")
    unexplored = List.filled(6, Text("Unexplored"))
    expect tab.texts(css(".life .count")) == ["1 memory", "3 memories"] + unexplored + ["1 memory"]
    expect tab.texts(css(".life strong, .life small"))[3..6] == ["teens", "From 1952", "3 memories"]
    expect tab.count(css(".marks span")) == 86 and tab.count(css(".level-1")) == 3
    expect tab.attribute(css(".level-2"), "title") == "1952: 2 memories"

    _ = rose.send(Server.memoirs.correct_birth_year(Edit.of(1942, 1940)))
    tab.reload()
    expect tab.texts(css(".life .count"))[..4]
      == ["1 memory", "3 memories", "1 memory", "Unexplored"]
    expect prompt_for(rose) == "1970 to 1979"
  })
}
