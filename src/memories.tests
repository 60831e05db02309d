import tasks
import test_tabs { becomes_true, css, role, wait }
import server/scenarios { TestClient, kill, start }
import ./cast {
  details, grandmother, in_year, life_of, memoir_of, redating, relative_of, remember, send_question,
  titles_for, years_after, years_before,
}
import ./main { play }
import ./books
import ./questions
import ./memoirs

test "she dates memories by year, or before or after another" with scenarios {
  play(() => {
    rose = grandmother("Rose")
    move = remember(rose, "Move", in_year(1960))
    shop = remember(rose, "Shop", years_after(2, move))
    _ = remember(rose, "Dog", years_before(5, shop))
    expect life_of(rose) == ["1957 Dog", "1960 Move", "1962 Shop"]
  })
}

test "a date in the future is refused, however it's given" with scenarios {
  play(() => {
    rose = grandmother("Rose")
    today = remember(rose, "Today", in_year(2027))
    for date in [in_year(2028), years_after(1, today), years_before(228, today)] {
      expect remember(rose, "Never", date) fails e
        and e.message == "That would put “Never” in the future, or before 1800."
    }

    expect life_of(rose) == ["2027 Today"]
  })
}

test "in March, she can write of March or early in the year, and not of April or mid"
    with scenarios {
  play(() => {
    rose = grandmother("Rose")
    _ = (
      remember(rose, "Crocuses", in_year(2027, :march)),
      remember(rose, "Snow", in_year(2027, :early)),
    )
    for date in [in_year(2027, :april), in_year(2027, :mid)] {
      expect remember(rose, "Never", date) fails e
        and e.message == "That would put “Never” in the future, or before 1800."
    }

    expect life_of(rose) == ["Early 2027 Snow", "March 2027 Crocuses"]
  })
}

test "she can't count from another's memory, or choose a reader outside her family" with scenarios {
  play(() => {
    (rose, eve) = (grandmother("Rose"), grandmother("Eve"))
    eves = remember(eve, "Eve's", in_year(1950))
    expect remember(rose, "Mine", years_after(1, eves)) fails e and e.message.contains("deleted")
    expect remember(rose, "Mine", in_year(1950), [memoir_of(eve)]) fails e
      and e.message == "One of the readers you chose is no longer in your family."
    expect life_of(rose).is_empty()
  })
}

test "a relative can't write in her memoir" with scenarios {
  play(() => {
    (lena, _) = relative_of(grandmother("Rose"), "Lena")
    expect remember(lena, "Forged", in_year(1960)) fails e
      and e.message == "You haven't started a memoir."
  })
}

// ## Her own order

data Fifties {
  rose: TestClient,
  lena: TestClient,
  max: TestClient,
  farm: Text,
  quarrel: Text,
  fair: Text,
}

// Max reads all three, and Lena all but the quarrel. The farm answers her question.
fn write_1950() -> Fifties {
  rose = grandmother("Rose")
  ((lena, lena_id), (max, max_id)) = (relative_of(rose, "Lena"), relative_of(rose, "Max"))
  asked = send_question(lena, rose, :home, "Where did you live?")
  farm =
    rose.send(Server.memories.write(asked, details("The farm", in_year(1950), [lena_id, max_id])))
  quarrel = remember(rose, "The quarrel", in_year(1950), [max_id])
  fair = remember(rose, "The fair", in_year(1950), [lena_id, max_id])
  Fifties { rose, lena, max, farm, quarrel, fair }
}

fn all_sent_to(
  reader: TestClient,
  author: TestClient,
) -> (books.Book, books.Shelf, questions.Asking) {
  id = memoir_of(author)
  (
    reader.send(Server.books.read(id)),
    reader.send(Server.books.shelf()),
    reader.send(Server.questions.mine(id)),
  )
}

test "a swap shows only to those who can read both, and isn't writing" with scenarios {
  play(() => {
    Fifties { rose, lena, max, farm, quarrel, fair } = write_1950()
    scenarios.wait(168h)
    (before, week) = (all_sent_to(lena, rose), rose.send(Server.prompts.this_week()))
    rose.send(Server.memories.swap(quarrel, fair))
    expect titles_for(max, rose) == ["The farm", "The fair", "The quarrel"]
    expect all_sent_to(lena, rose) == before

    rose.send(Server.memories.swap(farm, fair))
    kill()
    start([])
    expect titles_for(max, rose) == ["The fair", "The farm", "The quarrel"]
    expect titles_for(lena, rose) == ["The fair", "The farm"]
    (book, shelf, asking) = all_sent_to(lena, rose)
    expect asking.sent[0].status == :answered(1)
    expect book.latest == 0 and shelf.books[0].latest_title == "The fair"
    expect rose.send(Server.prompts.this_week()) == week
  })
}

test "nobody else can swap her memories, even with a memoir of their own" with scenarios {
  play(() => {
    Fifties { rose, max, farm, quarrel, .. } = write_1950()
    expect max.send(Server.memories.swap(farm, quarrel)) fails e and e.kind is :not_found
    max.send(Server.memoirs.start(1990))
    expect max.send(Server.memories.swap(farm, quarrel)) fails e and e.kind is :invalid
    expect titles_for(max, rose) == ["The farm", "The quarrel", "The fair"]
  })
}

test "a memory keeps its place until its date comes out different" with scenarios {
  play(() => {
    Fifties { rose, max, farm, quarrel, fair, .. } = write_1950()
    opened = rose.send(Server.memories.open(fair)).saved.details
    rose.send(Server.memories.swap(quarrel, fair))
    rose.send(Server.memories.swap(farm, fair))
    _ = rose.send(Server.memories.correct(fair, Edit.of(opened, Details {
      ..opened,
      text: "Toffee.",
    })))

    _ = rose.send(redating(rose, fair, years_after(0, quarrel)))
    expect titles_for(max, rose) == ["The fair", "The farm", "The quarrel"]

    for year in [1951, 1950] { _ = rose.send(redating(rose, fair, in_year(year))) }
    expect titles_for(max, rose) == ["The farm", "The quarrel", "The fair"]

    (dog, cat) = (
      remember(rose, "The dog", years_after(2, farm)),
      remember(rose, "The cat", years_after(2, farm)),
    )
    rose.send(Server.memories.swap(dog, cat))
    _ = remember(rose, "The flood", in_year(1953))
    _ = rose.send(redating(rose, farm, in_year(1951)))
    expect life_of(rose)[3..] == ["1953 The flood", "1953 The cat", "1953 The dog"]
  })
}

test "of two swaps at once from the same book, only one is made" with scenarios {
  play(() => {
    Fifties { rose, max, farm, quarrel, fair, .. } = write_1950()
    other = each(Server.memories.swap(farm, quarrel), Server.memories.swap(quarrel, fair))
    statuses =
      tasks.map([Server.memories.swap(farm, quarrel), other], call => rose.post_call(call).status())
    expect statuses.sorted() == [200, 400]
    expect titles_for(max, rose) == ["The quarrel", "The farm", "The fair"]
      or (statuses[0] == 400 and titles_for(max, rose) == ["The farm", "The fair", "The quarrel"])
  })
}

test "her book offers Earlier and Later where there's a neighbor of the same date"
    with scenarios, test_tabs {
  play(() => {
    Fifties { rose, max, .. } = write_1950()
    _ = remember(rose, "Christmas", in_year(1950, :december))
    (hers, his) = (rose.open_tab("/book"), max.open_tab("/books/{memoir_of(rose)}"))
    expect hers.texts(css("article h3, article button")) == [
      "Christmas", "The farm", "Later", "The quarrel", "Earlier", "Later", "The fair", "Earlier",
    ]
    expect his.count(css("article button")) == 0

    hers.click("Earlier: The fair")
    expect hers.is_visible("“The fair” now comes before “The quarrel”.")
    expect hers.is_focused("Earlier: The fair")
    hers.click("Earlier: The fair")
    expect hers.texts(css("article h3")) == ["Christmas", "The fair", "The farm", "The quarrel"]
    expect hers.is_focused("Later: The fair")
    hers.click("Later: The farm")
    expect becomes_true(
      3s,
      () => his.texts(css("article h3")) == ["The fair", "The quarrel", "The farm"],
    )

    hers.set_printing(true)
    expect hers.texts(css("article h3, article button"))
      == ["Christmas", "The fair", "The quarrel", "The farm"]
  })
}

test "a book that's out of date moves nothing, and then shows the present order"
    with scenarios, test_tabs {
  play(() => {
    Fifties { rose, max, farm, quarrel, fair, .. } = write_1950()
    tab = rose.open_tab("/book")
    tab.set_network(:late_request(2s))
    tab.click("Earlier: The fair")
    rose.send(Server.memories.swap(quarrel, fair))
    rose.send(Server.memories.swap(farm, fair))
    expect becomes_true(
      10s,
      () => tab.is_visible(
        "Your book has changed, so nothing was moved. This is its present order."
      ),
    )
    expect tab.texts(css("article h3")) == ["The fair", "The farm", "The quarrel"]
    expect titles_for(max, rose) == ["The fair", "The farm", "The quarrel"]
  })
}

test "on a phone, the memory that she moves stays where it is on the screen"
    with scenarios, test_tabs {
  set_time_limit(2m)
  play(() => {
    rose = grandmother("Rose")
    for (title, year, lines) in [
      ("Snow", 1947, 40), ("Farm", 1950, 60), ("Quarrel", 1950, 90), ("Fair", 1950, 2),
      ("Flood", 1953, 40),
    ] {
      _ = rose.send(Server.memories.write(none, Details {
        ..details(title, in_year(year)),
        text: "So it went.\n".repeat(lines),
      }))
    }

    tab = rose.open_tab("/book")
    tab.resize(360, 740)
    for button in ["Earlier: Fair", "Earlier: Fair", "Later: Fair"] {
      tab.focus(button)
      top = tab.bounding_box("Change Fair").y
      tab.click(button)
      wait(1s)
      expect 0.0 < top < 740.0 and (tab.bounding_box("Change Fair").y - top).abs() <= 1.0
    }

    expect tab.bounding_box("Earlier: Fair").x == tab.bounding_box("Earlier: Quarrel").x
    expect tab.texts(css("article h3")) == ["Snow", "Farm", "Fair", "Quarrel", "Flood"]
    expect not tab.overflows_horizontally(css("html"))
  })
}

// ## Through the page

test "she writes a memory, counts its date from another, and ticks a reader"
    with scenarios, test_tabs {
  play(() => {
    rose = grandmother("Rose")
    _ = (relative_of(rose, "Lena"), relative_of(rose, "Max"))
    _ = remember(rose, "The move", in_year(1960))
    tab = rose.open_tab("/write")
    tab.type("Your memory", "We sold buttons.")
    tab.type("A title for it", "The shop")
    tab.click("Count from another memory")
    tab.type("How many years", "2")
    tab.type("Which memory", "mov")
    tab.click(role(:option, "The move (1960)"))
    expect tab.is_visible("That's 1962, the year you turned 20.")
    tab.type("Before or after", "before")
    expect tab.is_visible("That's 1958, the year you turned 16.")
    tab.click("Tick everyone")
    tab.click("Max")
    tab.click("Save this memory")

    tab.visit("/book")
    expect life_of(rose) == ["1958 The shop", "1960 The move"]
    expect tab.texts(css(".readers")) == ["For Lena", "Only you"]
  })
}

test "she adds a month to a year, and counting in years doesn't take it on"
    with scenarios, test_tabs {
  play(() => {
    rose = grandmother("Rose")
    tab = rose.open_tab("/write")
    tab.type("Your memory", "It rained.")
    tab.type("A title for it", "Our wedding")
    tab.type("Year", "1963")
    tab.type("Month or time of year", "June")
    expect tab.is_visible("That's June 1963, the year you turned 21.")
    tab.click("Save this memory")

    tab.visit("/write")
    tab.type("Your memory", "It was green.")
    tab.type("A title for it", "The Morris")
    tab.click("Count from another memory")
    tab.type("How many years", "1")
    tab.type("Which memory", "wed")
    tab.click(role(:option, "Our wedding (June 1963)"))
    expect tab.is_visible("That's 1964, the year you turned 22.")
    tab.type("Month or time of year", "Late")
    expect tab.is_visible("That's late 1964, the year you turned 22.")
    tab.click("Save this memory")
    expect life_of(rose) == ["June 1963 Our wedding", "Late 1964 The Morris"]

    tab.visit("/book")
    tab.click("Change The Morris")
    tab.type("Month or time of year", "Just the year")
    tab.click("Save the changes")
    expect life_of(rose) == ["June 1963 Our wedding", "1964 The Morris"]
  })
}

test "the form says when a date is the year of her birth, or before it" with scenarios, test_tabs {
  play(() => {
    tab = grandmother("Rose").open_tab("/write")
    tab.type("Year", "1942")
    expect tab.texts(css(".year-meant")) == ["That's 1942, the year you were born."]
    tab.type("Year", "1938")
    tab.type("Month or time of year", "March")
    expect tab.texts(css(".year-meant")) == ["That's March 1938, before you were born."]
    tab.type("Month or time of year", "Mid")
    expect tab.texts(css(".year-meant")) == ["That's mid 1938, before you were born."]
  })
}

test "a date that's counted from nothing isn't saved" with scenarios, test_tabs {
  play(() => {
    rose = grandmother("Rose")
    _ = remember(rose, "The move", in_year(1960))
    tab = rose.open_tab("/write")
    tab.type("Your memory", "We sold buttons.")
    tab.type("A title for it", "The shop")
    tab.click("Count from another memory")
    tab.type("How many years", "2")
    tab.click("Save this memory")
    expect tab.count(css(".field-error")) == 1 and life_of(rose) == ["1960 The move"]
    expect remember(rose, "The shop", years_after(2, "")) fails e
      and e.message == "Choose the memory to count from."
  })
}

test "what she has typed outlasts a mistake, a reload and a lost reply" with scenarios, test_tabs {
  play(() => {
    rose = grandmother("Rose")
    tab = rose.open_tab("/write")
    tab.type("Your memory", "We sold buttons.")
    tab.type("A title for it", "The shop")
    tab.type("Year", "2062")
    tab.click("Save this memory")
    expect tab.is_visible("That would put “The shop” in the future, or before 1800.")

    tab.reload()
    expect tab.value("Your memory") == "We sold buttons."
    tab.type("Year", "1962")
    tab.set_network(:lost_reply(1))
    tab.click("Save this memory")
    expect becomes_true(1m, () => tab.address() == "/")
    expect life_of(rose) == ["1962 The shop"]
  })
}

test "a reader who is removed while she writes is dropped from the form" with scenarios, test_tabs {
  play(() => {
    rose = grandmother("Rose")
    ((_, max), _) = (relative_of(rose, "Max"), relative_of(rose, "Lena"))
    tab = rose.open_tab("/write")
    tab.type("Your memory", "We sold buttons.")
    tab.type("A title for it", "The shop")
    tab.type("Year", "1962")
    tab.click("Tick everyone")
    rose.send(Server.family.remove(max))
    wait(5s)
    tab.click("Save this memory")
    book = rose.send(Server.books.mine())
    expect book.pages.map(own => own.readers.map(at => book.relatives[at])) == [["Lena"]]
  })
}

// What the page stored on a device before there were months: a correction, an answer to an
// invitation, and a memory that's counted from another.
const older_drafts: [u8] = embed "../test/older/drafts.jsonl"

test "writing that she began before there were months still opens" with scenarios, test_tabs {
  play(() => {
    rose = grandmother("Rose")
    (_, lena) = relative_of(rose, "Lena")
    move = remember(rose, "The move", in_year(1960))
    tab = rose.open_tab("/")
    for draft in older_drafts.utf8_lossy()
        .replace("MOVE_ID", move)
        .replace("LENA_ID", lena)
        .lines() {
      id = (draft.strip_prefix(`{"id":"`) else panic("a draft begins with its id")).cut('"').0
      tab.store(:unsent, "stet-draft/{id}", draft)
    }

    tab.visit("/write")
    expect tab.value("Your memory") == "We sold buttons." and tab.is_checked("Lena")
    expect tab.is_visible("That's 1958, the year you turned 16.")
    tab.click("Save this memory")

    tab.visit("/write/decade/1")
    expect tab.value("Your memory") == "Snow." and tab.value("Year") == "1955"
    tab.type("A title for it", "Snow")
    tab.type("Month or time of year", "Early")
    tab.click("Save this memory")

    tab.visit("/book/{move}")
    expect tab.value("Your memory") == "We went by cart."
    tab.click("Save the changes")
    expect life_of(rose) == ["Early 1955 Snow", "1959 The shop", "1961 The move"]
  })
}
