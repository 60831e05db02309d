import server/scenarios { TestClient }
import ./cast { grandmother, memoir_of, relative_of, remember, years_after, years_before }
import ./main { play }

fn years(author: TestClient) -> List<Text> {
  author.send(Server.memories.choices()).anchors.map(anchor => "{anchor.year} {anchor.title}")
}

test "she dates memories by year, or before or after another" with scenarios {
  play(() => {
    rose = grandmother("Rose")
    move = remember(rose, "Move", :in_year(1960))
    shop = remember(rose, "Shop", years_after(2, move))
    _ = remember(rose, "Dog", years_before(5, shop))
    expect years(rose) == ["1957 Dog", "1960 Move", "1962 Shop"]
  })
}

test "a date in the future is refused, however it's given" with scenarios {
  play(() => {
    rose = grandmother("Rose")
    today = remember(rose, "Today", :in_year(2027))
    for when in [When.in_year(2028), years_after(1, today), years_before(228, today)] {
      expect remember(rose, "Never", when) fails e
        and e.message == "That would put this memory in the future, or before 1800."
    }

    expect years(rose) == ["2027 Today"]
  })
}

test "she can't count from another's memory, or choose a reader outside her family" with scenarios {
  play(() => {
    (rose, eve) = (grandmother("Rose"), grandmother("Eve"))
    eves = remember(eve, "Eve's", :in_year(1950))
    expect remember(rose, "Mine", years_after(1, eves)) fails e and e.message.contains("deleted")
    expect remember(rose, "Mine", :in_year(1950), [memoir_of(eve)]) fails e
      and e.message == "One of the readers you chose is no longer in your family."
    expect years(rose).is_empty()
  })
}

test "a relative can't write in her memoir" with scenarios {
  play(() => {
    (lena, _) = relative_of(grandmother("Rose"), "Lena")
    expect remember(lena, "Forged", :in_year(1960)) fails e
      and e.message == "You haven't started a memoir."
  })
}
