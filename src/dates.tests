// Scenes in which the storyteller corrects dates.
import calls { Edit, Seen }
import tasks
import test_tabs { css, role }
import server/scenarios { TestClient }
import ./cast { grandmother, life_of, redating, remember, years_after, years_before }
import ./main { play }
import ./memories { Details }

// The shop is dated from the move, and the fire from the shop. The dance stands alone.
fn write_chain(author: TestClient) -> (Text, Text, Text) {
  move = remember(author, "Move", :in_year(1960))
  shop = remember(author, "Shop", years_after(2, move))
  _ = remember(author, "Dance", :in_year(1963))
  (move, shop, remember(author, "Fire", years_before(1, shop)))
}

test "she sees what a correction will move, and then it has moved" with scenarios, test_tabs {
  play(() => {
    rose = grandmother("Rose")
    _ = write_chain(rose)
    tab = rose.open_tab("/book")
    tab.click("Change Move")
    expect tab.is_visible("You wrote it on March 1, 2027.")
    expect tab.texts(css(".followers li")) == ["Fire, 1961", "Shop, 1962"]
    tab.type("Year", "1964")
    expect tab.texts(css(".followers li")) == ["Fire, from 1961 to 1965", "Shop, from 1962 to 1966"]
    tab.click("Save the changes")
    expect tab.texts(css(".chapter h3")) == ["Dance", "Move", "Fire", "Shop"]
    expect life_of(rose) == ["1963 Dance", "1964 Move", "1965 Fire", "1966 Shop"]
  })
}

test "a circle isn't offered, and the server refuses one" with scenarios, test_tabs {
  play(() => {
    rose = grandmother("Rose")
    (move, shop, fire) = write_chain(rose)
    tab = rose.open_tab("/book/{shop}")
    expect tab.value("Which memory") == "Move (1960)"
    tab.type("Which memory", "19")
    expect tab.texts(role(:option)).filter(text => text.contains("("))
      == ["Move (1960)", "Dance (1963)"]

    for anchor in [move, shop, fire] {
      expect rose.send(redating(rose, move, years_after(0, anchor))) fails e
        and e.message == "A memory can't be dated from itself, or from one that's dated from it."
    }
  })
}

test "two devices can't make a circle between them" with scenarios {
  play(() => {
    rose = grandmother("Rose")
    (hen, egg) = (remember(rose, "Hen", :in_year(1950)), remember(rose, "Egg", :in_year(1950)))
    both = [redating(rose, hen, years_after(1, egg)), redating(rose, egg, years_after(1, hen))]
    statuses = tasks.map(both, call => rose.post_call(call).status())
    expect statuses.sorted() == [200, 400]
    expect life_of(rose) == ["1950 Egg", "1951 Hen"] or life_of(rose) == ["1950 Hen", "1951 Egg"]
  })
}

test "a correction that would push another memory into the future names it" with scenarios {
  play(() => {
    rose = grandmother("Rose")
    (move, _, _) = write_chain(rose)
    expect rose.send(redating(rose, move, :in_year(2026))) fails e
      and e.message == "That would put “Shop” in the future, or before 1800."
    expect life_of(rose) == ["1960 Move", "1961 Fire", "1962 Shop", "1963 Dance"]
  })
}

test "a screen that's out of date can't undo a correction or delete it unseen" with scenarios {
  play(() => {
    rose = grandmother("Rose")
    (move, _, _) = write_chain(rose)
    (late, seen) =
      (redating(rose, move, :in_year(1950)), rose.send(Server.memories.open(move)).saved)
    _ = rose.send(redating(rose, move, :in_year(1970)))
    expect rose.send(late) fails e and e.code == "changed_elsewhere"
    expect rose.send(Server.memories.delete(Seen.of(seen))) fails e
      and e.code == "changed_elsewhere"
    expect life_of(rose) == ["1963 Dance", "1970 Move", "1971 Fire", "1972 Shop"]
  })
}

test "deleting a memory leaves those dated from it where they were" with scenarios, test_tabs {
  play(() => {
    rose = grandmother("Rose")
    (move, _, _) = write_chain(rose)
    tab = rose.open_tab("/book/{move}")
    tab.click("Delete this memory")
    tab.click("Delete it")
    expect tab.address() == "/book"
    expect tab.texts(css(".dateline"))
      == ["1961 · age 19 · 1 year before “Shop”", "1962 · age 20", "1963 · age 21"]
  })
}
