// Her unfinished writing, which the page keeps on her device.
import calls { Edit }
import test_tabs { BrowserTab, css, open_tab }
import server/scenarios { TestClient }
import ./account { sign_in_by_form }
import ./cast { grandmother, in_year, relative_of, remember, send_question }
import ./main { play }
import ./memories { Details }

const words = "The winter father left."

// ## How long it's kept

const limit = "for six months (182 days) after you last type in it"

test "the form and This week give the limit on the day that she begins" with scenarios, test_tabs {
  play(() => {
    tab = grandmother("Rose").open_tab("/")
    tab.click("Write any memory you like.")
    tab.type("Your memory", words)
    expect tab.has_text(css("form"), limit)
    tab.click("Finish later")
    expect tab.has_text(css(".alert"), limit)
  })
}

type Form = free | answer | decade | change

fn path_to(form: Form, rose: TestClient) -> Text {
  match form {
    :free => "/write"
    :answer => "/write/question/{send_question(relative_of(rose, "Lena").0, rose, :home, "Why?")}"
    :decade => "/write/decade/1"
    :change => "/book/{remember(rose, "Winter", in_year(1950))}"
  }
}

fn days_promised(tab: BrowserTab, place: Str) -> Int {
  (before, _) = tab.texts(css(place))[0].cut_text(" days) after you last type in it")
  (before.cut_last('(').1 else "").to_int() else panic("{place} doesn't say how long it's kept")
}

fn come_back_after(days: Int, tab: BrowserTab) -> BrowserTab {
  tab.close()
  scenarios.wait(24h * days)
  next = open_tab("/", browser: "Rose")
  if days > 30 { sign_in_by_form(next, "Rose", "a-password") }
  next
}

test "in any form, her words last as long as she's told, and only typing renews them"
    with scenarios, test_tabs {
  set_time_limit(2m)
  form = each(Form.free, :answer, :decade, :change)
  play(() => {
    rose = grandmother("Rose")
    var tab = rose.open_tab(path_to(form, rose))
    days = days_promised(tab, "form")
    for typed in [words, "It snowed."] {
      tab.type("Your memory", typed)
      tab.click("This week")
      expect days_promised(tab, ".alert") == days and days >= 181

      tab = come_back_after(days, tab)
      tab.click("Go back to it.")
      expect tab.value("Your memory") == typed
    }

    // If this fails, Stet keeps drafts for longer than it did, and she should be told that.
    expect come_back_after(2, tab).count(css(".alert")) == 0
  })
}

// ## Asking before it's erased

test "Discard asks first, and a no keeps her words" with scenarios, test_tabs {
  play(() => {
    tab = grandmother("Rose").open_tab("/write")
    tab.type("Your memory", words)
    tab.click("Finish later")
    tab.click("Go back to it.")
    tab.click("Discard")
    expect tab.value("Your memory") == words
    tab.click("Keep it")
    tab.reload()
    expect tab.value("Your memory") == words

    tab.click("Discard")
    tab.click("Discard it")
    expect tab.value("Your memory") == ""
    tab.reload()
    expect tab.value("Your memory") == ""
  })
}

test "Cancel asks first if she has changed anything" with scenarios, test_tabs {
  play(() => {
    rose = grandmother("Rose")
    id = remember(rose, "Winter", in_year(1950))
    tab = rose.open_tab("/book")
    tab.click("Change Winter")
    tab.click("Cancel")
    expect tab.address() == "/book" and tab.count(css("dialog")) == 0

    tab.click("Change Winter")
    tab.type("Your memory", words)
    tab.click("Cancel")
    expect tab.address() == "/book/{id}"
    tab.click("Keep them")
    expect tab.value("Your memory") == words

    tab.click("Cancel")
    tab.click("Discard them")
    expect tab.address() == "/book" and tab.texts(css(".story")) == ["All about Winter."]
    tab.click("Change Winter")
    expect tab.value("Your memory") == "All about Winter."
  })
}

type Situation = reopened | open_in_another_tab | memory_deleted

fn is_on_device(tab: BrowserTab, text: Str) -> Bool {
  tab.stored_keys(:unsent).any(key => (tab.stored(:unsent, key) else "").contains(text))
}

test "wherever her writing shows, no one press erases it, and a yes to Discard does"
    with scenarios, test_tabs {
  set_time_limit(2m)
  (form, situation) = each(
    (Form.free, Situation.reopened),
    (:answer, :reopened),
    (:decade, :reopened),
    (:change, :reopened),
    (:free, :open_in_another_tab),
    (:change, :open_in_another_tab),
    (:change, :memory_deleted),
  )

  play(() => {
    rose = grandmother("Rose")
    path = path_to(form, rose)
    var tab = rose.open_tab(path)
    tab.type("Your memory", words)
    if situation is :open_in_another_tab { tab = rose.open_tab(path) }
    if situation is :memory_deleted {
      tab.click("Delete this memory")
      tab.click("Delete it")
    }

    tab.visit(path)
    for button in tab.texts(css("button:not(.shell > header *)")) {
      if button.starts_with("Save") { continue }
      tab.click(button)
      if tab.count(css("dialog")) > 0 { tab.press("escape") }
      tab.visit(path)
      expect (button, is_on_device(tab, words)) == (button, true)
    }

    tab.click("Discard")
    tab.click("Discard it")
    expect not is_on_device(tab, words)
  })
}

test "a yes discards just the writing that she pressed, and Cancel leaves another tab's alone"
    with scenarios, test_tabs {
  play(() => {
    rose = grandmother("Rose")
    path = path_to(:change, rose)
    (first, second) = (rose.open_tab(path), rose.open_tab(path))
    first.type("Your memory", words)
    second.click("Cancel")
    expect second.address() == "/book" and is_on_device(second, words)

    second.visit(path)
    second.type("Your memory", "It snowed.")
    second.click("Discard")
    second.click("Discard it")
    expect second.value("Your memory") == "It snowed." and not is_on_device(second, words)
  })
}

test "Cancel asks about a change that she has come back to, but not one that she has undone"
    with scenarios, test_tabs {
  play(() => {
    rose = grandmother("Rose")
    ids = ["Lena", "Max", "Sam"].map(name => relative_of(rose, name).1)
    tab = rose.open_tab("/book/{remember(rose, "Winter", in_year(1950), ids[..2])}")
    for name in ["Lena", "Lena", "Sam", "Sam"] { tab.click(name) }
    for text in [words, "All about Winter."] { tab.type("Your memory", text) }
    tab.click("Cancel")
    expect tab.address() == "/book"
    tab.click("This week")
    expect tab.count(css(".alert")) == 0

    tab.visit("/book")
    tab.click("Change Winter")
    tab.click("Sam")
    tab.reload()
    tab.click("Cancel")
    expect tab.has_text(css("dialog"), "Discard your changes?")
  })
}

test "Use theirs asks before it replaces her words with those saved from elsewhere"
    with scenarios, test_tabs {
  play(() => {
    rose = grandmother("Rose")
    id = remember(rose, "Winter", in_year(1950))
    tab = rose.open_tab("/book/{id}")
    tab.type("Your memory", words)
    saved = rose.send(Server.memories.open(id)).saved.details
    _ = rose.send(Server.memories.correct(id, Edit.of(saved, Details { ..saved, text: "Snow." })))
    tab.reload()
    tab.click("Save the changes")
    for (answer, text) in [("Keep it", words), ("Discard it", "Snow.")] {
      tab.click("Use theirs")
      expect is_on_device(tab, words)
      tab.click(answer)
      expect tab.value("Your memory") == text
    }
  })
}

test "writing from another tab is quoted with just the readers that she ticked"
    with scenarios, test_tabs {
  play(() => {
    rose = grandmother("Rose")
    _ = (relative_of(rose, "Lena"), relative_of(rose, "Max"))
    tab = rose.open_tab("/write")
    tab.type("Your memory", words)
    tab.click("Lena")
    expect rose.open_tab("/write").texts(css(".draft dd")) == [words, "Lena"]
  })
}
