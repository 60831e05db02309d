// Scenes in which the storyteller corrects dates.
import calls { Edit, Seen }
import tasks
import test_tabs { css, role }
import server/scenarios { TestClient }
import ./cast {
  grandmother, in_year, life_of, months_after, months_before, redating, remember, years_after,
  years_before,
}
import ./main { play }
import ./memories { Details }
import ./prompts

// The shop is dated from the move, and the fire from the shop. The dance stands alone.
fn write_chain(author: TestClient) -> (Text, Text, Text) {
  move = remember(author, "Move", in_year(1960))
  shop = remember(author, "Shop", years_after(2, move))
  _ = remember(author, "Dance", in_year(1963))
  (move, shop, remember(author, "Fire", years_before(1, shop)))
}

test "she sees what a correction will move, and then it has moved" with scenarios, test_tabs {
  play(() => {
    rose = grandmother("Rose")
    _ = write_chain(rose)
    tab = rose.open_tab("/book")
    tab.click("Change Move")
    expect tab.is_visible("You wrote it on March 1, 2027.")
    expect tab.texts(css(".followers li")) == ["Fire, 1961", "Shop, 1962"]
    tab.type("Year", "1964")
    expect tab.texts(css(".followers li")) == ["Fire, from 1961 to 1965", "Shop, from 1962 to 1966"]
    tab.click("Save the changes")
    expect tab.texts(css(".chapter h3")) == ["Dance", "Move", "Fire", "Shop"]
    expect life_of(rose) == ["1963 Dance", "1964 Move", "1965 Fire", "1966 Shop"]
  })
}

test "a circle isn't offered, and the server refuses one" with scenarios, test_tabs {
  play(() => {
    rose = grandmother("Rose")
    (move, shop, fire) = write_chain(rose)
    tab = rose.open_tab("/book/{shop}")
    expect tab.value("Which memory") == "Move (1960)"
    tab.type("Which memory", "19")
    expect tab.texts(role(:option)).filter(text => text.contains("("))
      == ["Move (1960)", "Dance (1963)"]

    for anchor in [move, shop, fire] {
      expect rose.send(redating(rose, move, years_after(0, anchor))) fails e
        and e.message == "A memory can't be dated from itself, or from one that's dated from it."
    }
  })
}

test "two devices can't make a circle between them" with scenarios {
  play(() => {
    rose = grandmother("Rose")
    (hen, egg) = (remember(rose, "Hen", in_year(1950)), remember(rose, "Egg", in_year(1950)))
    both = [redating(rose, hen, years_after(1, egg)), redating(rose, egg, years_after(1, hen))]
    statuses = tasks.map(both, call => rose.post_call(call).status())
    expect statuses.sorted() == [200, 400]
    expect life_of(rose) == ["1950 Egg", "1951 Hen"] or life_of(rose) == ["1950 Hen", "1951 Egg"]
  })
}

test "a correction that would push another memory into the future names it" with scenarios {
  play(() => {
    rose = grandmother("Rose")
    (move, _, _) = write_chain(rose)
    expect rose.send(redating(rose, move, in_year(2026))) fails e
      and e.message == "That would put “Shop” in the future, or before 1800."
    expect life_of(rose) == ["1960 Move", "1961 Fire", "1962 Shop", "1963 Dance"]
  })
}

test "a screen that's out of date can't undo a correction or delete it unseen" with scenarios {
  play(() => {
    rose = grandmother("Rose")
    (move, _, _) = write_chain(rose)
    (late, seen) =
      (redating(rose, move, in_year(1950)), rose.send(Server.memories.open(move)).saved)
    _ = rose.send(redating(rose, move, in_year(1970)))
    expect rose.send(late) fails e and e.code == "changed_elsewhere"
    expect rose.send(Server.memories.delete(Seen.of(seen))) fails e
      and e.code == "changed_elsewhere"
    expect life_of(rose) == ["1963 Dance", "1970 Move", "1971 Fire", "1972 Shop"]
  })
}

test "deleting a memory leaves those dated from it where they were" with scenarios, test_tabs {
  play(() => {
    rose = grandmother("Rose")
    (move, _, _) = write_chain(rose)
    tab = rose.open_tab("/book/{move}")
    tab.click("Delete this memory")
    tab.click("Delete it")
    expect tab.address() == "/book"
    expect tab.texts(css(".dateline"))
      == ["1961 · age 19 · 1 year before “Shop”", "1962 · age 20", "1963 · age 21"]
  })
}

test "deleting says whether others are dated from it, and a no keeps it" with scenarios, test_tabs {
  play(() => {
    rose = grandmother("Rose")
    move = remember(rose, "The move", in_year(1960))
    shop = remember(rose, "The shop", years_after(2, move))
    warning: Text = "It will leave everyone's book, and can't be brought back."
    for (id, detail) in [
      (move, "{warning} The memories dated from it will keep their dates."),
      (shop, warning),
    ] {
      tab = rose.open_tab("/book/{id}")
      tab.click("Delete this memory")
      expect tab.texts(css("dialog p")).last() == detail
      tab.click(css("dialog button", text: "Cancel"))
    }

    expect life_of(rose) == ["1960 The move", "1962 The shop"]
  })
}

// ## Counting in months

// Returns the ids of the wedding, the Morris and Anne's birth.
fn write_marriage(author: TestClient) -> (Text, Text, Text) {
  wedding = remember(author, "Our wedding", in_year(1963, :june))
  flat = remember(author, "The flat", months_after(5, wedding))
  _ = remember(author, "Meeting Tom", months_before(18, wedding))
  morris = remember(author, "The Morris", years_after(1, wedding))
  (wedding, morris, remember(author, "Anne is born", years_after(2, flat, :march)))
}

const marriage: List<Text> = [
  "December 1961 Meeting Tom",
  "June 1963 Our wedding",
  "November 1963 The flat",
  "1964 The Morris",
  "March 1965 Anne is born",
]

fn teens_and_twenties(author: TestClient) -> List<Int> {
  week = author.send(Server.prompts.this_week()) else panic("she has a memoir")
  week.life[1..3].map(decade => Int(decade.memory_count))
}

test "after a correction, each date is worked out again from what she said"
    with scenarios, test_tabs {
  play(() => {
    rose = grandmother("Rose")
    _ = write_marriage(rose)
    expect life_of(rose) == marriage and teens_and_twenties(rose) == [1, 4]

    tab = rose.open_tab("/book")
    tab.click("Change Our wedding")
    expect tab.texts(css(".followers li")) == [
      "Meeting Tom, December 1961",
      "The flat, November 1963",
      "The Morris, 1964",
      "Anne is born, March 1965",
    ]
    tab.type("Month or time of year", "September")
    expect tab.texts(css(".followers li")) == [
      "Meeting Tom, from December 1961 to March 1962",
      "The flat, from November 1963 to February 1964",
      "Anne is born, from March 1965 to March 1966",
    ]
    tab.click("Save the changes")
    expect tab.texts(css(".dateline, .chapter h3")) == [
      "March 1962 · age 20 · 18 months before “Our wedding”",
      "Meeting Tom",
      "September 1963 · age 21",
      "Our wedding",
      "February 1964 · age 22 · 5 months after “Our wedding”",
      "The flat",
      "1964 · age 22 · 1 year after “Our wedding”",
      "The Morris",
      "March 1966 · age 24 · 2 years after “The flat”",
      "Anne is born",
    ]
    expect teens_and_twenties(rose) == [0, 5]
  })
}

test "months are only counted from a month, for ten years, and never in a circle" with scenarios {
  play(() => {
    rose = grandmother("Rose")
    (wedding, morris, anne) = write_marriage(rose)
    for date in [in_year(1963), in_year(1963, :mid)] {
      expect rose.send(redating(rose, wedding, date)) fails e
        and e.message == "This needs a month, since “Meeting Tom” is counted from it in months."
    }

    for anchor in [anne, morris] {
      expect rose.send(redating(rose, wedding, months_before(1, anchor))) fails e
        and e.message == "A memory can't be dated from itself, or from one that's dated from it."
    }

    expect remember(rose, "Never", months_after(3, morris)) fails e
      and e.message == "“The Morris” has no month to count from. Give it one, or count in years."
    for date in [months_after(121, wedding), months_before(121, wedding)] {
      expect remember(rose, "Never", date) fails e
        and e.message == "Count up to 120 months, or else count in years."
    }

    expect life_of(rose) == marriage
    _ = remember(rose, "Ten years on", months_after(120, wedding))
    expect life_of(rose) == marriage + ["June 1973 Ten years on"]
  })
}

test "counting in months can't reach the future, or before 1800" with scenarios {
  play(() => {
    rose = grandmother("Rose")
    first = remember(rose, "The oldest", in_year(1800, :january))
    expect remember(rose, "Never", months_before(1, first)) fails e
      and e.message == "That would put “Never” in the future, or before 1800."

    fall = remember(rose, "The fall", in_year(2026, :december))
    _ = remember(rose, "Home again", months_after(3, fall))
    expect rose.send(redating(rose, fall, in_year(2027, :january))) fails e
      and e.message == "That would put “Home again” in the future, or before 1800."
    expect life_of(rose)
      == ["January 1800 The oldest", "December 2026 The fall", "March 2027 Home again"]
  })
}

test "a dateline counts months, and keeps its month when the other memory goes"
    with scenarios, test_tabs {
  play(() => {
    rose = grandmother("Rose")
    wedding = remember(rose, "Our wedding", in_year(1963, :june))
    _ = remember(rose, "The party", months_before(0, wedding))
    _ = remember(rose, "Paris", months_after(1, wedding))
    _ = remember(rose, "The shop", years_after(1, wedding, :late))
    tab = rose.open_tab("/book")
    expect tab.texts(css(".dateline")) == [
      "June 1963 · age 21",
      "June 1963 · age 21 · the same month as “Our wedding”",
      "July 1963 · age 21 · 1 month after “Our wedding”",
      "Late 1964 · age 22 · 1 year after “Our wedding”",
    ]

    rose.send(Server.memories.delete(Seen.of(rose.send(Server.memories.open(wedding)).saved)))
    tab.reload()
    expect tab.texts(css(".dateline"))
      == ["June 1963 · age 21", "July 1963 · age 21", "Late 1964 · age 22"]
  })
}

fn begin_counting(tab: test_tabs.BrowserTab, count: Int, anchor: Str) {
  tab.click("Count from another memory")
  tab.type("Count in", "months")
  tab.type("How many months", "{count}")
  tab.type("Which memory", anchor.first_bytes(7))
  tab.click(role(:option, anchor))
}

test "the form shows what a count of months comes to, and keeps her words if it's refused"
    with scenarios, test_tabs {
  play(() => {
    rose = grandmother("Rose")
    _ = write_marriage(rose)
    tab = rose.open_tab("/write")
    tab.type("Your memory", "We went to Rome.")
    tab.type("A title for it", "Ten years on")
    tab.type("Month or time of year", "Late")  // Counting in months hides this, and doesn't use it.
    begin_counting(tab, 3, "The Morris (1964)")
    no_month = "“The Morris” has no month to count from. Give it one, or count in years."
    expect tab.texts(css(".year-meant")) == [no_month]
      and not tab.is_visible("Month or time of year")
    tab.click("Save this memory")
    expect tab.has_text(role(:alert), no_month)

    begin_counting(tab, 121, "Our wedding (June 1963)")
    tab.click("Save this memory")
    expect tab.has_text(role(:alert), "Count up to 120 months, or else count in years.")
    expect tab.value("Your memory") == "We went to Rome." and life_of(rose) == marriage

    tab.type("How many months", "120")
    tab.type("Before or after", "before")
    expect tab.is_visible("That's June 1953, the year you turned 11.")
    tab.type("Before or after", "after")
    expect tab.is_visible("That's June 1973, the year you turned 31.")
    tab.click("Save this memory")
    expect life_of(rose) == marriage + ["June 1973 Ten years on"]

    tab.visit("/book")
    tab.click("Change Ten years on")
    expect tab.value("How many months") == "120"
      and tab.value("Which memory") == "Our wedding (June 1963)"
  })
}

test "a correction that's refused leaves her words in the form" with scenarios, test_tabs {
  part = each("Just the year", "Mid", "June")
  play(() => {
    rose = grandmother("Rose")
    (wedding, _, _) = write_marriage(rose)
    _ = remember(rose, "Retiring", in_year(2002))
    tab = rose.open_tab("/book/{wedding}")
    tab.type("Your memory", "It rained.")
    if part == "June" {
      // The form doesn't offer a memory that would make a circle.
      tab.click("Count from another memory")
      tab.type("Count in", "months")
      tab.type("How many months", "1")
      tab.type("Before or after", "before")
      tab.type("Which memory", "Anne is born")
      tab.click("Save the changes")
      expect tab.is_visible("Choose one of your memories from the list.")
    } else {
      tab.type("Month or time of year", part)
      expect tab.texts(css(".followers"))
        == ["This needs a month, since “Meeting Tom” is counted from it in months."]
      tab.click("Save the changes")
      expect tab.has_text(
        role(:alert),
        "This needs a month, since “Meeting Tom” is counted from it in months.",
      )
    }

    expect tab.value("Your memory") == "It rained."
      and life_of(rose) == marriage + ["2002 Retiring"]
    expect rose.send(Server.memories.open(wedding)).saved.details.text == "All about Our wedding."
  })
}

test "the fields for counting months fit a phone, whatever the title" with scenarios, test_tabs {
  set_time_limit(2m)
  play(() => {
    rose = grandmother("Rose")
    title = "w".repeat(120)
    _ = remember(rose, title, in_year(1963))
    tab = rose.open_tab("/write")
    tab.resize(360, 740)
    begin_counting(tab, 3, "{title} (1963)")
    expect tab.has_text(css(".year-meant"), title) and not tab.overflows_horizontally(css("html"))
    expect tab.bounding_box("Count in").y == tab.bounding_box("How many months").y
  })
}
