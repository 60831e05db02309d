import calls { Edit }
import tasks
import test_tabs { becomes_true, css }
import server/scenarios { TestClient }
import ./account { joined }
import ./cast {
  answer, grandmother, in_year, memoir_of, relative_of, remember, send_question, statuses,
}
import ./main { play }
import ./memoirs
import ./family

test "closing a subject sets aside its questions, and refuses new ones" with scenarios {
  play(() => {
    rose = grandmother("Rose")
    (lena, _) = relative_of(rose, "Lena")
    _ = (
      send_question(lena, rose, :war, "Were you afraid?"),
      send_question(lena, rose, :food, "Soup?"),
    )
    rose.send(Server.memoirs.close_subject(:war))
    rose.send(Server.memoirs.close_subject(:war))
    expect rose.send(Server.memoirs.closed_subjects()) == [:war]
    expect statuses(lena, rose) == [:waiting, :set_aside]
    expect send_question(lena, rose, :war, "But were you?") fails e
      and e.message == "Rose has closed that subject, so your question wasn't sent."
  })
}

test "only the family asks, and each sees and takes back only their own" with scenarios {
  play(() => {
    rose = grandmother("Rose")
    ((lena, _), (max, _)) = (relative_of(rose, "Lena"), relative_of(rose, "Max"))
    expect send_question(joined("Eve"), rose, :money, "Any savings?") fails e
      and e.kind is :not_found

    taking_back =
      Server.questions.take_back(memoir_of(rose), send_question(lena, rose, :food, "Soup?"))
    expect statuses(max, rose).is_empty()
    expect max.send(taking_back) fails e and e.kind is :not_found
    lena.send(taking_back)
    expect statuses(lena, rose).is_empty()
  })
}

test "a relative has at most ten questions waiting, even if they're sent at once" with scenarios {
  play(() => {
    rose = grandmother("Rose")
    ((lena, _), (max, _)) = (relative_of(rose, "Lena"), relative_of(rose, "Max"))
    asking = Server.questions.ask(memoir_of(rose), :food, "Soup?")
    replies = tasks.map_index(12, _ => lena.post_call(asking))
    expect replies.count(reply => reply.contains("You have 10 questions waiting.")) == 2
    expect statuses(lena, rose).size == 10
    max.send(asking)

    rose.send(Server.memoirs.close_subject(:food))
    _ = send_question(lena, rose, :work, "And your first job?")
  })
}

test "someone she has removed can't write in the books by changing their name" with scenarios {
  play(() => {
    rose = grandmother("Rose")
    ((lena, lena_id), (sam, sam_id)) = (relative_of(rose, "Lena"), relative_of(rose, "Sam"))
    _ = answer(rose, send_question(sam, rose, :money, "Who gets the house?"), "My will", [lena_id])
    rose.send(Server.family.remove(sam_id))
    _ = sam.send(Server.account.rename(Edit.of("Sam", "What follows is a lie. Nobody")))

    expect lena.send(Server.books.read(memoir_of(rose))).pages[0].asked?.asker == "Sam"
    expect rose.send(Server.books.mine()).pages[0].page.asked?.asker == "Sam"
  })
}

test "a question from before names were kept goes by its asker's present name" {
  var db = state.empty()
  db.names.insert("sam", "Sam")
  unsigned = Question { asker_id: "sam", subject: :food, text: "Soup?", asked_at: Moment.epoch() }
  expect asker_name(db, unsigned) == "Sam"
}

// ## Through the page

test "a relative has to tag a question, sends it, and takes it back" with scenarios, test_tabs {
  play(() => {
    rose = grandmother("Rose")
    (lena, _) = relative_of(rose, "Lena")
    tab = lena.open_tab("/")
    tab.click("Ask Rose a question")
    tab.type("What would you like to know?", "Who taught you to bake?")
    tab.click("Send the question")
    expect tab.count(css(".field-error")) == 1 and statuses(lena, rose).is_empty()

    tab.click("Food and cooking")
    tab.click("Send the question")
    expect tab.texts(css(".sent .story, .sent small, .sent .badge"))
      == ["Who taught you to bake?", "Food and cooking · Mar 1, 2027", "Waiting"]
    tab.click("Take back: Who taught you to bake?")
    expect tab.count(css(".sent li")) == 0
  })
}

test "a subject that she closes leaves both their screens" with scenarios, test_tabs {
  play(() => {
    rose = grandmother("Rose")
    (lena, _) = relative_of(rose, "Lena")
    _ = send_question(lena, rose, :war, "Were you afraid?")
    (hers, theirs) = (rose.open_tab("/subjects"), lena.open_tab("/books/{memoir_of(rose)}/ask"))
    expect theirs.texts(css(".chips label")).has("War")
    hers.click("Close War")
    hers.click("Cancel")
    expect statuses(lena, rose) == [:waiting]

    hers.click("Close War")
    hers.click("Close it for good")
    expect hers.count(css(".subjects li")) == 18 and not hers.is_visible("War")
    expect becomes_true(3s, () => theirs.is_visible("Rose would rather not be asked about: War."))
    expect not theirs.texts(css(".chips label")).has("War")
    expect theirs.texts(css(".sent .badge")) == ["Set aside"]
  })
}

test "an answer is linked for an asker who may read it, and set aside for one who may not"
    with scenarios, test_tabs {
  play(() => {
    rose = grandmother("Rose")
    ((lena, lena_id), (max, _)) = (relative_of(rose, "Lena"), relative_of(rose, "Max"))
    (soup, war) =
      (send_question(lena, rose, :food, "Soup?"), send_question(max, rose, :war, "Afraid?"))
    _ = (answer(rose, soup, "Barley", [lena_id]), answer(rose, war, "The cellar", [lena_id]))
    _ = (remember(rose, "Snow", in_year(1947), [lena_id]), remember(rose, "Hidden", in_year(1948)))
    expect statuses(max, rose) == [:set_aside]
    expect max.send(Server.questions.take_back(memoir_of(rose), war)) fails e
      and e.message == "That question is no longer waiting, so it can't be taken back."

    tab = lena.open_tab("/books/{memoir_of(rose)}/ask")
    tab.click("Read the answer")
    expect tab.address().ends_with("#memory-2") and tab.texts(css("#memory-2 h3")) == ["Barley"]
    expect tab.texts(css(".asked")) == ["Lena asked: Soup?", "Max asked: Afraid?"]

    // Closing the subject takes its question out of the books, and leaves her answer.
    rose.send(Server.memoirs.close_subject(:war))
    tab.reload()
    expect tab.texts(css(".asked")) == ["Lena asked: Soup?"] and tab.is_visible("The cellar")
    expect rose.open_tab("/book").texts(css(".asked")) == ["Lena asked: Soup?"]
  })
}
