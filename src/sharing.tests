import calls { Edit }
import test_tabs { BrowserTab, css, wait }
import server/scenarios { TestClient }
import ./books
import ./cast {
  fill_in, grandmother, in_year, memoir_of, relative_of, remember, send_question, titles_for,
}
import ./main { play }
import ./memories { Details }
import ./memoirs

test "a newcomer has nothing until she ticks memories for them" with scenarios, test_tabs {
  play(() => {
    rose = grandmother("Rose")
    ((lena, lena_id), (_, sam_id)) = (relative_of(rose, "Lena"), relative_of(rose, "Sam"))
    _ = remember(rose, "Wedding", in_year(1965), [lena_id, sam_id])
    _ = remember(rose, "Quarrel", in_year(1970), [lena_id])
    _ = remember(rose, "Secret", in_year(1960))
    (max, _) = relative_of(rose, "Max")
    expect titles_for(max, rose).is_empty()

    tab = rose.open_tab("/family")
    tab.click("Choose memories for Max")
    expect tab.texts(css(".selection small")) == [
      "1960 · No other relative can read it",
      "1965 · Lena and Sam can read it",
      "1970 · Lena can read it",
    ]
    tab.click("Tick what everyone else can read")
    expect tab.has_text(css("dialog"), "“Wedding”")
    tab.click("Add to their book")
    expect titles_for(max, rose) == ["Wedding"]

    tab.click("Quarrel")
    expect tab.is_visible("It has 2 of your 3 memories. Each tick is saved at once.")
    tab.click("Wedding")
    expect titles_for(max, rose) == ["Quarrel"] and titles_for(lena, rose) == ["Wedding", "Quarrel"]
  })
}

test "a long list of readers is counted, until she asks for the names" with scenarios, test_tabs {
  play(() => {
    rose = grandmother("Rose")
    (_, max_id) = relative_of(rose, "Max")
    var ids = List<Text>(), names = List<Text>()
    for initial in ["A", "B", "C"] {
      (kin, id) = relative_of(rose, initial)
      ids.push(id)
      names.push(kin.send(Server.account.rename(Edit.of(Text(initial), initial + "🌹".repeat(99)))))
    }

    _ = (
      remember(rose, "Snow", in_year(1947), ids),
      remember(rose, "Rain", in_year(1948), ids[1..]),
    )
    (all, two) = ("{names[0]}, {names[1]}, and {names[2]}", "{names[1]} and {names[2]}")
    tab = rose.open_tab("/book")
    expect tab.texts(css(".readers")) == ["For 3 relatives", "For {two}"]
    tab.click("3 relatives")
    expect tab.texts(css(".readers")) == ["For {all}", "For {two}"]

    tab.visit("/family/{max_id}")
    expect tab.texts(css(".selection small"))
      == ["1947 · 3 relatives can read it", "1948 · {two} can read it"]
    tab.click("3 relatives")
    expect tab.texts(css(".selection small"))[0] == "1947 · {all} can read it"
    expect not tab.is_checked("Snow")
  })
}

test "catching up never gives away what she keeps to herself" with scenarios {
  play(() => {
    rose = grandmother("Rose")
    (lena, lena_id) = relative_of(rose, "Lena")
    secret = remember(rose, "Secret", in_year(1960))
    expect rose.send(Server.sharing.for_relative(lena_id)).missed.is_empty()
    expect rose.send(Server.sharing.catch_up(lena_id, Seen.of([secret]))) fails e
      and e.code == "changed_elsewhere"
    expect titles_for(lena, rose).is_empty()
  })
}

test "her words outlast a tick, a catch-up and a removal" with scenarios {
  play(() => {
    rose = grandmother("Rose")
    ((_, lena_id), (_, sam_id)) = (relative_of(rose, "Lena"), relative_of(rose, "Sam"))
    written = Details {
      title: " Snow ",
      text: "\n  It fell.\t\n\n",
      when: :in_year(1947),
      readers: [],
    }

    id = rose.send(Server.memories.write(none, written))

    steps: List<(calls.ExportCall<()>, List<Text>)> = [
      (Server.sharing.choose(id, lena_id, true), [lena_id]),
      (Server.sharing.catch_up(sam_id, Seen.of([id])), [lena_id, sam_id]),
      (Server.family.remove(lena_id), [sam_id]),
      (Server.sharing.choose(id, sam_id, false), []),
    ]

    for (change, readers) in steps {
      rose.send(change)
      expect rose.send(Server.memories.open(id)).saved.details == Details { ..written, readers }
    }
  })
}

test "a relative can't tick a memory, and she can't tick one for someone removed" with scenarios {
  play(() => {
    rose = grandmother("Rose")
    (lena, lena_id) = relative_of(rose, "Lena")
    lena.send(Server.memoirs.start(1990))
    ticking = Server.sharing.choose(remember(rose, "Secret", in_year(1960)), lena_id, true)
    expect lena.send(ticking) fails e and e.kind is :not_found

    rose.send(Server.family.remove(lena_id))
    expect rose.send(ticking) fails e
      and e.message == "One of the readers you chose is no longer in your family."
  })
}

test "a form that was opened earlier can't put back a reader she has unticked" with scenarios {
  play(() => {
    rose = grandmother("Rose")
    (lena, lena_id) = relative_of(rose, "Lena")
    id = remember(rose, "Quarrel", in_year(1970), [lena_id])
    opened = rose.send(Server.memories.open(id)).saved.details
    rose.send(Server.sharing.choose(id, lena_id, false))
    late = Edit.of(opened, Details { ..opened, title: "A quarrel" })
    expect rose.send(Server.memories.correct(id, late)) fails e and e.code == "changed_elsewhere"
    expect titles_for(lena, rose).is_empty()
  })
}

// ## An unfinished edit's ticks

data Divorce {
  rose: TestClient,
  lena: TestClient,
  max: TestClient,
  lena_id: Text,
  max_id: Text,
  id: Text,
  tab: BrowserTab,
}

// It's for Max. In its form she has added some words and ticked Lena, and hasn't saved.
fn begin_edit() -> Divorce {
  rose = grandmother("Rose")
  ((lena, lena_id), (max, max_id)) = (relative_of(rose, "Lena"), relative_of(rose, "Max"))
  id = remember(rose, "The divorce", in_year(1970), [max_id])
  tab = rose.open_tab("/book/{id}")
  tab.type("Your memory", "All about The divorce. It rained.")
  tab.click("Lena")
  Divorce { rose, lena, max, lena_id, max_id, id, tab }
}

// The form stops once for the changes that it has heard of, and once more if the server knows of
// others. She keeps her own each time.
fn save_changes(tab: BrowserTab, max_stops: Int = 1) {
  tab.click("Save the changes")
  for _ in 0..max_stops {
    if tab.address() == "/book" { return }
    if tab.is_visible("Keep mine") { tab.click("Keep mine") }
    tab.click("Save the changes")
  }

  expect tab.address() == "/book"
}

test "an old edit doesn't give a memory back to someone she has unticked"
    with scenarios, test_tabs {
  is_left_open = each(false, true)
  play(() => {
    Divorce { rose, lena, max, max_id, id, tab, .. } = begin_edit()
    if not is_left_open { tab.click("Your book") }
    rose.open_tab("/family/{max_id}").click("The divorce")
    if is_left_open { wait(5s) } else { tab.click("Change The divorce") }
    expect tab.value("Your memory") == "All about The divorce. It rained."
    expect (tab.is_checked("Lena"), tab.is_checked("Max")) == (true, false)
    save_changes(tab)
    expect lena.send(Server.books.read(memoir_of(rose))).pages.map(page => page.text)
      == ["All about The divorce. It rained."]
    expect titles_for(max, rose).is_empty()
      and tab.stored_keys(:unsent).all(key => not key.contains("draft"))

    tab.visit("/book/{id}")
    tab.click("Max")
    tab.click("Save the changes")
    expect titles_for(max, rose) == ["The divorce"]
  })
}

test "a tick that she never saved goes if she unticks or removes them later, and the form says so"
    with scenarios, test_tabs {
  is_removed = each(false, true)
  play(() => {
    Divorce { rose, lena, max, lena_id, id, tab, .. } = begin_edit()
    tab.click("Your book")
    if is_removed {
      rose.send(Server.family.remove(lena_id))
      rose.send(Server.family.let_in(lena_id))
    } else {
      for may_read in [true, false] { rose.send(Server.sharing.choose(id, lena_id, may_read)) }
    }

    tab.visit("/book/{id}")
    expect (tab.is_checked("Lena"), tab.is_checked("Max")) == (false, true)
    expect tab.has_text(css(".ticks-gone"), "Your earlier tick for Lena has gone.")
    save_changes(tab)
    expect titles_for(lena, rose).is_empty() and titles_for(max, rose) == ["The divorce"]
  })
}

test "an untick for another memory drops an unsaved tick, until she ticks them again"
    with scenarios, test_tabs {
  play(() => {
    rose = grandmother("Rose")
    ((lena, lena_id), (max, max_id)) = (relative_of(rose, "Lena"), relative_of(rose, "Max"))
    _ = remember(rose, "The farm", in_year(1950), [max_id])
    _ = remember(rose, "The fair", in_year(1951), [lena_id, max_id])
    tab = rose.open_tab("/book")
    tab.click("Change The farm")
    tab.click("Lena")
    tab.click("Your book")
    tab.click("Change The fair")
    tab.click("Keep it to myself")
    tab.click("Save the changes")

    tab.click("Change The farm")
    expect (tab.is_checked("Lena"), tab.is_checked("Max")) == (false, true)
    expect tab.has_text(css(".ticks-gone"), "Your earlier tick for Lena has gone.")
    tab.click("Lena")
    expect tab.count(css(".ticks-gone")) == 0
    tab.click("Save the changes")
    expect titles_for(lena, rose) == ["The farm"] and titles_for(max, rose) == ["The farm"]
  })
}

test "a new memory keeps its tick, though she has since unticked them for another"
    with scenarios, test_tabs {
  play(() => {
    rose = grandmother("Rose")
    ((lena, lena_id), _) = (relative_of(rose, "Lena"), relative_of(rose, "Max"))
    _ = remember(rose, "The fair", in_year(1951), [lena_id])
    tab = rose.open_tab("/write")
    fill_in(tab, "Snow", 1947)
    tab.click("Lena")
    tab.click("Finish later")
    tab.click("Family")
    tab.click("Choose memories for Lena")
    tab.click("The fair")

    tab.click("This week")
    tab.click("Go back to it.")
    expect tab.is_checked("Lena") and tab.count(css(".ticks-gone")) == 0
    tab.click("Save this memory")
    expect titles_for(lena, rose) == ["Snow"]
  })
}

test "the server refuses a tick that's older than an untick, or that the form didn't note"
    with scenarios {
  is_noted = each(false, true)
  play(() => {
    rose = grandmother("Rose")
    (lena, lena_id) = relative_of(rose, "Lena")
    id = remember(rose, "Quarrel", in_year(1970))
    opened = rose.send(Server.memories.open(id))
    was = opened.saved.details
    rose.send(Server.sharing.choose(id, lena_id, true))
    _ = rose.send(Server.memories.correct(id, Edit.of(Details { ..was, readers: [lena_id] }, was)))

    ticks = if is_noted { copy opened.fresh_ticks } else { [] }
    late = Edit.of(was, Details { ..was, readers: [lena_id], ticks })
    expect rose.send(Server.memories.correct(id, late)) fails e
      and e.message == "You've unticked someone since you ticked them here. Check who may read it."
    expect titles_for(lena, rose).is_empty()
  })
}

test "a tick that nothing has overtaken is still there when she comes back"
    with scenarios, test_tabs {
  play(() => {
    Divorce { rose, lena, max, tab, .. } = begin_edit()
    tab.reload()
    expect tab.is_checked("Lena") and tab.is_checked("Max") and tab.count(css(".ticks-gone")) == 0
    tab.click("Save the changes")
    expect titles_for(lena, rose) == ["The divorce"] and titles_for(max, rose) == ["The divorce"]
  })
}

test "a form that she hasn't touched follows an untick, and leaves nothing unfinished"
    with scenarios, test_tabs {
  play(() => {
    rose = grandmother("Rose")
    (_, max_id) = relative_of(rose, "Max")
    id = remember(rose, "The divorce", in_year(1970), [max_id])
    tab = rose.open_tab("/book/{id}")
    rose.send(Server.sharing.choose(id, max_id, false))
    wait(5s)
    expect not tab.is_checked("Max")
    tab.click("This week")
    expect tab.count(css(".alert")) == 0
  })
}

// What the page stored for an edit like that one, before unticks were counted.
const older_draft: [u8] = embed "../test/older/ticked_draft.json"

test "an edit from an earlier release keeps her words, and gives the memory to nobody"
    with scenarios, test_tabs {
  play(() => {
    rose = grandmother("Rose")
    ((_, lena_id), (_, max_id)) = (relative_of(rose, "Lena"), relative_of(rose, "Max"))
    id = remember(rose, "The divorce", in_year(1970))
    tab = rose.open_tab("/")
    draft = older_draft.utf8_lossy()
      .replace("MEMORY_ID", id)
      .replace("LENA_ID", lena_id)
      .replace("MAX_ID", max_id)
    tab.store(:unsent, "stet-draft/25aa5f2a-0855-4544-9582-a9139369903a", draft)
    tab.visit("/book/{id}")
    expect tab.has_text(css(".ticks-gone"), "Your earlier tick for Lena and Max has gone.")
    save_changes(tab)
    saved = rose.send(Server.memories.open(id)).saved.details
    expect saved.text == "Changed" and saved.readers.is_empty()
  })
}

type Kin = lena | max

// The first four are in the form's own tab, and the rest are done elsewhere.
type Move =
  | press_box(Kin)
  | tick_everyone
  | reopen
  | save
  | choose(Kin, may_read: Bool)
  | remove_and_let_in(Kin)

type Moves = List<Move> where it.size <= 8

test "whatever she does around an edit, nobody gains the memory if she last unticked them" (
  moves: Moves,
  is_heard: Bool,
) with scenarios, test_tabs {
  set_time_limit(5m)
  play(() => {
    Divorce { rose, lena_id, max_id, id, tab, .. } = begin_edit()
    (names, ids) = (["Lena", "Max"], [lena_id, max_id])
    var is_last_ticked = [true, true]
    for move in moves + [Move.save] {
      had = rose.send(Server.memories.open(id)).saved.details.readers
      match move {
        :press_box(kin) => {
          tab.click(names[Int(kin)])
          is_last_ticked[Int(kin)] = tab.is_checked(names[Int(kin)])
        }
        :tick_everyone => {
          tab.click("Tick everyone")
          is_last_ticked = [true, true]
        }
        :reopen => tab.reload()
        :save => {
          save_changes(tab, max_stops: if is_heard { 1 } else { 2 })
          readers = rose.send(Server.memories.open(id)).saved.details.readers
          for at in 0..2 {
            expect is_last_ticked[at] or had.has(ids[at]) or not readers.has(ids[at])
          }

          tab.visit("/book/{id}")
          expect tab.value("Your memory") == "All about The divorce. It rained."
        }
        :choose(kin, may_read) => {
          rose.send(Server.sharing.choose(id, ids[Int(kin)], may_read))
          is_last_ticked[Int(kin)] = may_read
        }
        :remove_and_let_in(kin) => {
          rose.send(Server.family.remove(ids[Int(kin)]))
          rose.send(Server.family.let_in(ids[Int(kin)]))
          is_last_ticked[Int(kin)] = false
        }
      }

      if is_heard { wait(5s) }
    }
  })
}

// ## Names

test "two relatives with one name are told apart by their addresses" with scenarios, test_tabs {
  play(() => {
    rose = grandmother("Rose")
    (_, (max, max_id)) = (relative_of(rose, "Anna"), relative_of(rose, "Max"))
    id = remember(rose, "Wedding", in_year(1965), [max_id])
    theirs = max.open_tab("/account")
    theirs.type("What your family calls you", "anna ")
    theirs.click("Save the name")

    expect rose.open_tab("/book/{id}").texts(css(".reader-boxes label"))
      == ["Anna Anna@example.com", "anna Max@example.com"]
    expect rose.open_tab("/book").texts(css(".readers")) == ["For anna (Max@example.com)"]
  })
}

test "a relative can't pass for another by taking a name that only looks the same"
    with scenarios, test_tabs {
  play(() => {
    rose = grandmother("Rose")
    ((lena, _), (max, _)) = (relative_of(rose, "Lena"), relative_of(rose, "Max"))
    _ = lena.send(Server.account.rename(Edit.of("Lena", "Aunt Lena")))
    _ = max.send(Server.account.rename(Edit.of("Max", "Aunt  Lena")))

    boxes = rose.open_tab("/write").texts(css(".reader-boxes label"))
    expect boxes[0] != boxes[1]
  })
}

test "she can tell which of two relatives with one name is asking" with scenarios, test_tabs {
  play(() => {
    rose = grandmother("Rose")
    ((lena, _), (max, _)) = (relative_of(rose, "Lena"), relative_of(rose, "Max"))
    _ = max.send(Server.account.rename(Edit.of("Max", "Lena")))

    headings = [lena, max].map(asker => {
      id = send_question(asker, rose, :money, "Where are your savings?")
      rose.open_tab("/write/question/{id}").texts(css(".asker"))
    })

    expect headings[0] != headings[1]
  })
}

// No comparison of names can find every pair that looks alike, so the address is always there.
test "whatever a relative is called, she sees their address wherever she decides about them" (
  name: account.UserName,
) with scenarios, test_tabs {
  set_time_limit(2m)
  play(() => {
    rose = grandmother("Rose")
    ((_, lena_id), (max, max_id)) = (relative_of(rose, "Lena"), relative_of(rose, "Max"))
    _ = max.send(Server.account.rename(Edit.of("Max", name)))
    question_id = send_question(max, rose, :money, "Where are your savings?")
    tab = rose.open_tab("/")
    expect tab.has_text(css(".asker"), "Max@example.com")

    memory_id = remember(rose, "Wedding", in_year(1965), [lena_id])
    box: Text = ".reader-boxes label:has([value=\"{max_id}\"])"
    places: List<(Text, Text)> = [
      ("/write/question/{question_id}", ".asker"),
      ("/write/question/{question_id}", box),
      ("/book/{memory_id}", box),
      ("/family", ".person:has([href=\"/family/{max_id}\"])"),
      ("/family/{max_id}", "main hgroup"),
    ]

    for (path, part) in places {
      tab.visit(path)
      expect tab.has_text(css(part), "Max@example.com")
    }
  })
}
