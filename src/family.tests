import test_tabs { becomes_true, css, open_tab, wait }
import server/scenarios { anonymous }
import ./account { join_by_form, joined }
import ./cast { grandmother, memoir_of, relative_of }
import ./main { play }

test "a relative follows her link and asks, and she lets them in" with scenarios, test_tabs {
  play(() => {
    rose = grandmother("Rose")
    hers = rose.open_tab("/family")
    hers.click("Copy the link")
    path = "/join/{memoir_of(rose)}"
    expect hers.copied() is some(link) and link.starts_with("http") and link.ends_with(path)

    theirs = open_tab(path, browser: "phone")
    join_by_form(theirs, "Lena")
    theirs.click("Ask to join the family")
    expect theirs.is_visible("You've asked to join. Now it's up to Rose.")

    expect becomes_true(3s, () => hers.texts(css(".asking small")) == ["Lena@example.com"])
    expect hers.texts(css("nav .badge")) == ["1"]
    wait(1s)
    hers.click("Let in Lena")
    expect hers.texts(css(".members strong")) == ["Lena"] and hers.count(css(".asking")) == 0
    expect becomes_true(3s, () => theirs.is_visible("You're in the family."))
  })
}

test "someone she removes can't get back in by asking again" with scenarios, test_tabs {
  play(() => {
    rose = grandmother("Rose")
    ((sam, _), _, _) =
      (relative_of(rose, "Sam"), relative_of(rose, "Max"), relative_of(rose, "ida"))
    tab = rose.open_tab("/family")
    expect tab.texts(css(".members strong")) == ["ida", "Max", "Sam"]
    tab.click("Remove Sam")
    tab.click("Remove them")
    expect tab.texts(css(".members strong")) == ["ida", "Max"]

    expect sam.send(Server.family.ask_to_join(memoir_of(rose))) fails e
      and e.message == "You can't ask again, but Rose can still let you in."
    expect rose.send(Server.family.asking_count()) == 0
    expect sam.send(Server.family.invitation(memoir_of(rose))).progress is :turned_away
  })
}

test "nobody else lets people in, and she can't add someone who hasn't asked" with scenarios {
  play(() => {
    (rose, eve) = (grandmother("Rose"), grandmother("Eve"))
    ((lena, _), eve_id) = (relative_of(rose, "Lena"), memoir_of(eve))
    expect rose.send(Server.family.let_in(eve_id)) fails e and e.kind is :not_found

    eve.send(Server.family.ask_to_join(memoir_of(rose)))
    expect eve.send(Server.family.let_in(eve_id)) fails e and e.kind is :not_found
    expect lena.send(Server.family.let_in(eve_id)) fails e and e.kind is :not_found
    expect rose.send(Server.family.mine()).members.map(person => person.name) == ["Lena"]
  })
}

test "a link has to lead to someone else's memoir" with scenarios {
  play(() => {
    rose = grandmother("Rose")
    expect rose.send(Server.family.ask_to_join(memoir_of(rose))) fails e
      and e.message == "This is your own memoir."
    expect joined("Max").send(Server.family.ask_to_join("nobody")) fails e
      and e.message == "That link doesn't lead to a memoir."
    expect anonymous().send(Server.family.invitation(memoir_of(rose))) fails e
      and e.kind is :signed_out
  })
}

test "she turns someone away and changes her mind, and a late refusal doesn't remove them"
    with scenarios, test_tabs {
  play(() => {
    (rose, max) = (grandmother("Rose"), joined("Max"))
    max.send(Server.family.ask_to_join(memoir_of(rose)))
    late = Server.family.turn_away(rose.send(Server.family.mine()).asking[0].id)
    tab = rose.open_tab("/family")
    tab.click("Turn away Max")
    expect max.open_tab("/join/{memoir_of(rose)}").has_text(css("main"), "have a word with Rose")

    tab.click("People you've turned away or removed")
    tab.click("Let in Max")
    expect rose.send(late) fails e and e.message == "You've already let them in."
    expect tab.texts(css(".members strong")) == ["Max"]
  })
}
