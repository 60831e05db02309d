import calls { Edit, Seen }
import test_tabs { becomes_true, css }
import server/scenarios { TestClient, anonymous, kill, start }
import ./account { joined }
import ./cast {
  details, grandmother, in_year, memoir_of, months_after, relative_of, remember, years_after,
  years_before,
}
import ./main { play }
import ./memoirs
import ./memories { Details }
import ./family

test "her book runs in life order, in a chapter for each decade" with scenarios, test_tabs {
  play(() => {
    rose = grandmother("Rose")
    tab = rose.open_tab("/book")
    expect tab.is_visible("Your own copy, with 0 memories") and tab.count(css(".chapter")) == 0

    ((_, sam), (_, lena)) = (relative_of(rose, "Sam"), relative_of(rose, "Lena"))
    move = remember(rose, "The move", in_year(1961), [sam, lena, sam])
    shop = remember(rose, "The shop", years_after(1, move), [sam])
    _ = remember(rose, "A dog", years_after(0, shop))
    _ = remember(rose, "My parents meet", years_before(23, move), [lena])
    _ = remember(rose, "Born", in_year(1942))

    tab.reload()
    expect tab.texts(css(".chapter h2, .chapter h3")) == [
      "Before I was born", "My parents meet",
      "My childhood", "Born",
      "My teens", "The move",
      "My twenties", "The shop", "A dog",
    ]
    expect tab.texts(css(".dateline")) == [
      "1938 · 23 years before “The move”",
      "1942",
      "1961 · age 19",
      "1962 · age 20 · 1 year after “The move”",
      "1962 · age 20 · the same year as “The shop”",
    ]
    expect tab.texts(css(".readers"))
      == ["For Lena", "Only you", "For Lena and Sam", "For Sam", "Only you"]
  })
}

test "someone who is over a hundred has a chapter and an invitation for her 100s"
    with scenarios, test_tabs {
  play(() => {
    rose = grandmother("Rose")
    (lena, lena_id) = relative_of(rose, "Lena")
    _ = rose.send(Server.memoirs.correct_birth_year(Edit.of(1942, 1925)))
    _ = remember(rose, "The party", in_year(2026), [lena_id])
    expect lena.open_tab("/books/{memoir_of(rose)}").texts(css(".chapter h2, .dateline"))
      == ["My 100s", "2026 · age 101"]

    tab = rose.open_tab("/")
    expect tab.count(css(".life li")) == 11
    tab.click(css(".life li:last-child a"))
    expect tab.texts(css(".asker, h1"))
      == ["2025 to 2027: 1 memory so far", "Tell us about your 100s."]
  })
}

test "a year runs from early to late, and ends with what has only a year"
    with scenarios, test_tabs {
  play(() => {
    rose = grandmother("Rose")
    (lena, lena_id) = relative_of(rose, "Lena")
    for (title, date) in [
      ("The flat", in_year(1963)),
      ("Our wedding", in_year(1963, :june)),
      ("Good news", in_year(1963, :late)),
      ("Meeting Tom", in_year(1963, :early)),
      ("New job", in_year(1963, :july)),
      ("Blackpool", in_year(1963, :mid)),
      ("Christmas", in_year(1962, :december)),
    ] {
      _ = remember(rose, title, date, [lena_id])
    }

    titles: List<Text> = [
      "Christmas", "Meeting Tom", "Our wedding", "Blackpool", "New job", "Good news", "The flat",
    ]
    for tab in [rose.open_tab("/book"), lena.open_tab("/books/{memoir_of(rose)}")] {
      expect tab.texts(css(".chapter h3")) == titles
      expect tab.texts(css(".dateline")) == [
        "December 1962 · age 20", "Early 1963 · age 21", "June 1963 · age 21", "Mid 1963 · age 21",
        "July 1963 · age 21", "Late 1963 · age 21", "1963 · age 21",
      ]
      expect tab.count(css("article button")) == 0
    }

    sharing = rose.open_tab("/family/{lena_id}")
    expect sharing.texts(css(".selection strong")) == titles
    expect sharing.texts(css(".selection small"))[1] == "Early 1963 · No other relative can read it"
    expect rose.send(Server.memories.choices()).anchors.map(it => it.title) == titles
  })
}

test "each relative's book has just the memories chosen for them" with scenarios, test_tabs {
  play(() => {
    rose = grandmother("Rose")
    ((lena, lena_id), (max, max_id)) = (relative_of(rose, "Lena"), relative_of(rose, "Max"))
    affair = remember(rose, "The affair", in_year(1966), [lena_id])
    _ = remember(rose, "Paris", years_after(2, affair), [lena_id, max_id])
    _ = remember(rose, "School", in_year(1949), [lena_id])
    _ = remember(rose, "Only mine", in_year(1950))

    (lenas, maxs) = (lena.open_tab("/"), max.open_tab("/"))
    expect lenas.texts(css(".volume small")) == ["3 memories for you"]
    expect lenas.texts(css(".shelf h2")) == ["School"] and maxs.texts(css(".shelf h2")) == ["Paris"]
    expect maxs.texts(css(".volume small")) == ["1 memory for you"]
    lenas.click(css(".volume"))
    expect lenas.texts(css(".chapter h3")) == ["School", "The affair", "Paris"]
    expect lenas.is_visible("1968 · age 26 · 2 years after “The affair”")
    expect lenas.attribute("Newest: School", "href") == "#memory-1"

    // Max learns the year, but not what it's counted from.
    maxs.click(css(".volume"))
    expect maxs.texts(css(".chapter h3, .dateline")) == ["1968 · age 26", "Paris"]
    expect not maxs.received_text().contains("affair")
  })
}

test "months that are counted from a hidden memory read as a plain date, and outlast it"
    with scenarios, test_tabs {
  play(() => {
    rose = grandmother("Rose")
    (lena, lena_id) = relative_of(rose, "Lena")
    hospital = remember(rose, "The hospital", in_year(1970, :november))
    home = remember(rose, "Coming home", months_after(3, hospital), [lena_id])
    _ = remember(rose, "The garden", in_year(1971, :february), [lena_id])
    expect lena.open_tab("/books/{memoir_of(rose)}").texts(css(".chapter h3, .dateline"))
      == ["February 1971 · age 29", "Coming home", "February 1971 · age 29", "The garden"]

    // Ida has no hospital, and gives both dates outright.
    ida = grandmother("Ida")
    lena.send(Server.family.ask_to_join(memoir_of(ida)))
    ida.send(Server.family.let_in(lena_id))
    for title in ["Coming home", "The garden"] {
      _ = remember(ida, title, in_year(1971, :february), [lena_id])
    }

    plain = Book { ..lena.send(Server.books.read(memoir_of(ida))), storyteller: "Rose" }
    expect lena.send(Server.books.read(memoir_of(rose))) == plain

    rose.send(Server.memories.delete(Seen.of(rose.send(Server.memories.open(hospital)).saved)))
    expect lena.send(Server.books.read(memoir_of(rose))) == plain
    expect rose.send(Server.memories.open(home)).saved.details
      == details("Coming home", in_year(1971, :february), [lena_id])
  })
}

test "a memory reaches its reader exactly as written, after a restart too"
    with scenarios, test_tabs {
  play(() => {
    rose = grandmother("Rose")
    (lena, lena_id) = relative_of(rose, "Lena")
    (title, text) =
      (" *Oma's*  <i>", "\n  Two  spaces,\ta tab\n\n\n<b>&amp;</b> _e\u{301}_ é 🌹 -- \"ok\" \n")
    hers = rose.open_tab("/write")
    hers.type("Your memory", text)
    hers.type("A title for it", title)
    hers.type("Year", "1950")
    hers.click("Lena")
    hers.click("Save this memory")

    // Correcting the date sends the text through the form a second time.
    hers.visit("/book/{rose.send(Server.books.mine()).pages[0].id}")
    hers.type("Year", "1951")
    hers.click("Save the changes")
    kill()
    start([])

    expect lena.send(Server.books.read(memoir_of(rose))).pages
        .map(it => (it.title, it.text, it.year))
      == [(title, text, 1951)]
    theirs = lena.open_tab("/books/{memoir_of(rose)}")
    expect theirs.has_text(css(".story"), "<b>&amp;</b>")
      and theirs.count(css(".book b, .book i")) == 0
  })
}

test "a memory leaves an open book when she unticks its reader" with scenarios, test_tabs {
  play(() => {
    rose = grandmother("Rose")
    (lena, lena_id) = relative_of(rose, "Lena")
    move = remember(rose, "The move", in_year(1960), [lena_id])
    theirs = lena.open_tab("/books/{memoir_of(rose)}")
    expect theirs.is_visible("The move")
    hers = rose.open_tab("/book/{move}")
    hers.click("Keep it to myself")
    hers.click("Save the changes")
    expect becomes_true(3s, () => theirs.count(css(".chapter")) == 0)
  })
}

test "only her family has a book, and someone who comes back starts with an empty one"
    with scenarios {
  play(() => {
    rose = grandmother("Rose")
    ((sam, sam_id), asking, stranger) = (relative_of(rose, "Sam"), joined("Max"), joined("Eve"))
    _ = remember(rose, "The move", in_year(1960), [sam_id])
    asking.send(Server.family.ask_to_join(memoir_of(rose)))
    rose.send(Server.family.remove(sam_id))

    reading = Server.books.read(memoir_of(rose))
    for outsider in [copy sam, asking, stranger] {
      expect outsider.send(reading) fails e and e.message == "There's no book for you here."
      expect outsider.send(Server.books.shelf()).books.is_empty()
    }

    expect anonymous().send(reading) fails e and e.kind is :signed_out
    rose.send(Server.family.let_in(sam_id))
    expect sam.send(reading).pages.is_empty()
  })
}

test "someone in two families has a separate book from each" with scenarios, test_tabs {
  play(() => {
    (rose, ida) = (grandmother("Rose"), grandmother("Ida"))
    (lena, lena_id) = relative_of(rose, "Lena")
    lena.send(Server.family.ask_to_join(memoir_of(ida)))
    expect lena.open_tab("/").is_visible("You've asked to join Ida's family.")

    ida.send(Server.family.let_in(lena_id))
    _ = remember(ida, "The farm", in_year(1950), [lena_id])
    expect lena.open_tab("/books").texts(css(".volume strong, .volume small"))
      == ["Ida", "1 memory for you", "Rose", "0 memories for you"]
  })
}

test "a book keeps her empty lines, and a long word fits a phone" with scenarios, test_tabs {
  set_time_limit(2m)
  play(() => {
    rose = grandmother("Rose")
    for text in ["One two", "One\n\n\ntwo", "o".repeat(300)] {
      _ = rose.send(Server.memories.write(none, Details { ..details("Poem", in_year(1950)), text }))
    }

    tab = rose.open_tab("/book")
    tab.resize(390, 800)
    boxes = tab.bounding_boxes(css(".story"))
    expect (boxes[1].height / boxes[0].height).round() == 4.0
    expect boxes[2].x + boxes[2].width <= 390.0 and not tab.overflows_horizontally(css(".book"))
  })
}
