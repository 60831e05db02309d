import calls { Edit }
import test_tabs { BrowserTab, css }
import server/scenarios { TestClient, move_clock }
import ../share/subjects { Subject }
import ./account { joined, signed_in }
import ./cast {
  grandmother, in_year, memoir_of, prompt_for, redating, relative_of, remember, send_question,
  statuses,
}
import ./family
import ./main { play }
import ./memoirs
import ./prompts
import ./questions

fn hint_for(reader: TestClient, author: TestClient) -> Hint {
  reader.send(Server.hints.mine(memoir_of(author))) else panic("their questions aren't stopped")
}

// Gives the hint's first and last years, and its count.
fn years_for(reader: TestClient, author: TestClient) -> (Int, Int, Int) {
  decade = hint_for(reader, author).decade
  (decade.first_year, decade.last_year, decade.memory_count)
}

test "a hint counts only the memories in that relative's book" with scenarios {
  play(() => {
    rose = grandmother("Rose")
    ((lena, lena_id), (max, _)) = (relative_of(rose, "Lena"), relative_of(rose, "Max"))
    _ = remember(rose, "Snow", in_year(1947), [lena_id])
    _ = remember(rose, "The diary", in_year(1958))
    expect years_for(max, rose) == (1942, 1951, 0) and years_for(lena, rose) == (1952, 1961, 0)
    expect prompt_for(rose) == "1962 to 1971"
    expect hint_for(joined("Eve"), rose) fails e and e.kind is :not_found
  })
}

test "someone who reads everything is offered what she is" with scenarios {
  play(() => {
    rose = grandmother("Rose")
    (lena, lena_id) = relative_of(rose, "Lena")
    for _ in 0..45 {
      hint = hint_for(lena, rose)
      same = invitations.Invitation { decade: hint.decade, idea: hint.idea }
      expect rose.send(Server.prompts.this_week())?.prompt == some(:invitation(same))
      _ = remember(rose, "Another", in_year(hint.decade.last_year), [lena_id])
    }
  })
}

test "a hint passes over closed subjects, until it has no place to start" with scenarios {
  play(() => {
    rose = grandmother("Rose")
    (lena, _) = relative_of(rose, "Lena")
    for subject in [Subject.home, :pastimes, :parents, :school, :food, :traditions] {
      expect hint_for(lena, rose).idea?.subject == subject
      rose.send(Server.memoirs.close_subject(subject))
    }

    expect hint_for(lena, rose).idea is none and years_for(lena, rose) == (1942, 1951, 0)
  })
}

test "a decade is only named once it has begun, and only up to this year" with scenarios {
  play(() => {
    rose = grandmother("Rose")
    (lena, lena_id) = relative_of(rose, "Lena")
    _ = rose.send(Server.memoirs.correct_birth_year(Edit.of(1942, 2027)))
    expect years_for(lena, rose) == (2027, 2027, 0)

    _ = rose.send(Server.memoirs.correct_birth_year(Edit.of(2027, 2018)))
    _ = remember(rose, "The swing", in_year(2022), [lena_id])
    expect years_for(lena, rose) == (2018, 2027, 1)
    move_clock(24h * 306)
    expect years_for(signed_in("Lena"), signed_in("Rose")) == (2028, 2028, 0)
  })
}

// ## Through the page

// It's 10 March 2027. Returns Rose, Lena and Lena's id.
fn rose_and_lena() -> (TestClient, TestClient, Text) {
  move_clock(24h * 9)
  rose = grandmother("Rose")
  (lena, lena_id) = relative_of(rose, "Lena")
  (rose, lena, lena_id)
}

// Writes memories of 1950, June 1955 and 1963, and returns the id of the second.
fn write_three(author: TestClient, reader_id: Text) -> Text {
  _ = remember(author, "The farm", in_year(1950), [reader_id])
  _ = remember(author, "The wedding", in_year(1963), [reader_id])
  remember(author, "The dance", in_year(1955, :june), [reader_id])
}

fn ask_screen(asker: TestClient, author: TestClient) -> BrowserTab {
  asker.open_tab("/books/{memoir_of(author)}/ask")
}

fn hint_on(tab: BrowserTab) -> List<Text> { tab.texts(css(".hint h2, .hint p")) }

test "the first hint is her childhood, even after a story from before her birth"
    with scenarios, test_tabs {
  play(() => {
    (rose, lena, lena_id) = rose_and_lena()
    tab = ask_screen(lena, rose)
    childhood: List<Text> = [
      "Ask about Rose's childhood",
      "1942 to 1951: no memories yet",
      "One place to start: Walk through the first home you remember. What do you see?",
    ]

    expect hint_on(tab) == childhood
    _ = remember(rose, "My mother's village", in_year(1930), [lena_id])
    tab.reload()
    expect hint_on(tab) == childhood
  })
}

test "the hint goes by memories for each year, and its place to start takes turns"
    with scenarios, test_tabs {
  play(() => {
    (rose, lena, lena_id) = rose_and_lena()
    for year in 1945..=2025 by 10 { _ = remember(rose, "In {year}", in_year(year), [lena_id]) }
    tab = ask_screen(lena, rose)
    expect hint_on(tab) == [
      "Ask about Rose's childhood",
      "1942 to 1951: 1 memory so far",
      "One place to start: What did you play, and where?",
    ]

    for year in 1946..=2016 by 10 { _ = remember(rose, "In {year}", in_year(year), [lena_id]) }
    test_tabs.wait(3s)
    expect hint_on(tab) == [
      "Ask about Rose's eighties",
      "2022 to 2027: 1 memory so far",
      "One place to start: Whose company did you most enjoy?",
    ]

    _ = remember(rose, "In 2026", in_year(2026), [lena_id])
    test_tabs.wait(3s)
    expect hint_on(tab)[1] == "1942 to 1951: 2 memories so far"
  })
}

test "the hint follows a correction to her year of birth" with scenarios, test_tabs {
  play(() => {
    (rose, lena, lena_id) = rose_and_lena()
    _ = write_three(rose, lena_id)
    tab = ask_screen(lena, rose)
    _ = rose.send(Server.memoirs.correct_birth_year(Edit.of(1942, 1944)))
    test_tabs.wait(3s)
    expect hint_on(tab) == [
      "Ask about Rose's twenties",
      "1964 to 1973: no memories yet",
      "One place to start: Which song takes you straight back?",
    ]
  })
}

// ## Using its question

const field = "What would you like to know?"
const working_day = "About your thirties: What filled an ordinary working day?"

// Gives the form's words, and the subject that's picked.
fn form_on(tab: BrowserTab) -> (Text, Text) {
  (tab.value(field), tab.texts(css(".chips label:has(:checked)")).join(", "))
}

// These go in wherever the cursor is.
fn press_keys(tab: BrowserTab, text: Str) {
  for key in text.chars {
    tab.press(if key == ' ' { "space" } else { "{key}" })
  }
}

test "the hint fills the form, and nothing reaches her until it's sent" with scenarios, test_tabs {
  play(() => {
    (rose, lena, lena_id) = rose_and_lena()
    _ = write_three(rose, lena_id)
    week = rose.send(Server.prompts.this_week())
    tab = ask_screen(lena, rose)
    expect hint_on(tab) == [
      "Ask about Rose's thirties",
      "1972 to 1981: no memories yet",
      "One place to start: What filled an ordinary working day?",
    ]

    tab.click("Use this question")
    expect form_on(tab) == (working_day, "Work") and tab.is_focused(field)
    expect tab.count(css(".sent li")) == 0 and statuses(lena, rose).is_empty()
    expect rose.send(Server.prompts.this_week()) == week

    press_keys(tab, " Did you walk there?")
    tab.click("Send the question")
    expect rose.send(Server.prompts.this_week())?.prompt is some(:question(asked))
      and (asked.text, asked.asker, asked.subject)
        == ("{working_day} Did you walk there?", "Lena", :work)

    // The form is empty again, so there's nothing to ask about. They may choose another subject.
    expect form_on(tab) == ("", "")
    tab.click("Use this question")
    expect form_on(tab) == (working_day, "Work")
    tab.click("Money")
    tab.click("Send the question")
    newest = lena.send(Server.questions.mine(memoir_of(rose))).sent[0]
    expect (newest.text, newest.subject) == (working_day, :money)
  })
}

test "a new hint leaves the form alone, and asks before it replaces their words"
    with scenarios, test_tabs {
  play(() => {
    (rose, lena, lena_id) = rose_and_lena()
    dance = write_three(rose, lena_id)
    tab = ask_screen(lena, rose)
    tab.type(field, "Who was Tom?")
    tab.click("Love and marriage")
    _ = rose.send(redating(rose, dance, in_year(1975)))
    test_tabs.wait(3s)
    expect hint_on(tab)[..2] == ["Ask about Rose's teens", "1952 to 1961: no memories yet"]
    expect form_on(tab) == ("Who was Tom?", "Love and marriage")

    tab.click("Use this question")
    expect tab.is_visible("Replace what you've typed?")
    tab.click("Keep my words")
    expect form_on(tab) == ("Who was Tom?", "Love and marriage")

    tab.click("Use this question")
    tab.click("Replace it")
    best_friend = "About your teens: Who was your best friend, and what did you get up to?"
    expect form_on(tab) == (best_friend, "Friends") and tab.is_focused(field)
    press_keys(tab, "!")
    expect tab.value(field) == "{best_friend}!"
  })
}

test "spaces alone, or another subject, are replaced without asking" with scenarios, test_tabs {
  play(() => {
    (rose, lena, _) = rose_and_lena()
    tab = ask_screen(lena, rose)
    first_home = "About your childhood: Walk through the first home you remember. What do you see?"
    tab.type(field, "   ")
    for _ in 0..2 {
      tab.click("Money")
      tab.click("Use this question")
      expect tab.count(css("dialog")) == 0 and form_on(tab) == (first_home, "Homes and moving")
    }
  })
}

test "a hint's question counts toward the limit, and a stop takes the hint away"
    with scenarios, test_tabs {
  play(() => {
    (rose, lena, lena_id) = rose_and_lena()
    _ = write_three(rose, lena_id)
    for number in 0..10 { _ = send_question(lena, rose, :food, "Soup {number}?") }
    tab = ask_screen(lena, rose)
    tab.click("Use this question")
    tab.click("Send the question")
    expect tab.is_visible("You have 10 questions waiting. Take one back, or wait for an answer.")
    expect form_on(tab) == (working_day, "Work") and statuses(lena, rose).size == 10

    rose.send(Server.family.stop_questions(lena_id))
    test_tabs.wait(3s)
    expect tab.count(css(".hint, #question")) == 0
    rose.send(Server.family.allow_questions(lena_id))
    test_tabs.wait(3s)
    expect hint_on(tab)[0] == "Ask about Rose's thirties"
  })
}

type Meanwhile = filling_the_decade | closing_the_subject | stopping

test "she may change things while they decide whether to replace their words"
    with scenarios, test_tabs {
  meanwhile = each(Meanwhile.all)
  play(() => {
    (rose, lena, lena_id) = rose_and_lena()
    _ = write_three(rose, lena_id)
    tab = ask_screen(lena, rose)
    tab.type(field, "Who was Tom?")
    tab.click("Use this question")
    match meanwhile {
      :filling_the_decade => _ = remember(rose, "The shop", in_year(1975), [lena_id])
      :closing_the_subject => rose.send(Server.memoirs.close_subject(:work))
      :stopping => rose.send(Server.family.stop_questions(lena_id))
    }

    test_tabs.wait(3s)
    if meanwhile is not :stopping { tab.click("Replace it") }
    match meanwhile {
      :filling_the_decade => expect form_on(tab) == (working_day, "Work")
      :closing_the_subject => expect form_on(tab) == ("Who was Tom?", "")
        and tab.is_visible(
          "Rose has just closed that subject, so your words are still in the form."
        )
      :stopping => expect tab.count(css(".hint, #question, dialog")) == 0
    }
  })
}

test "the hint can't be used while a question is on its way" with scenarios, test_tabs {
  play(() => {
    (rose, lena, _) = rose_and_lena()
    tab = ask_screen(lena, rose)
    tab.type(field, "Who was Tom?")
    tab.click("Love and marriage")
    tab.set_network(:late_request(5s))
    tab.click("Send the question")
    tab.click("Use this question")
    expect tab.count(css("dialog")) == 0 and form_on(tab) == ("Who was Tom?", "Love and marriage")
    test_tabs.wait(20s)
    expect prompt_for(rose) == "Lena: Who was Tom?" and form_on(tab) == ("", "")
  })
}

test "their words outlast a reload, though the hint has changed" with scenarios, test_tabs {
  is_from_hint = each(false, true)
  play(() => {
    (rose, lena, lena_id) = rose_and_lena()
    _ = write_three(rose, lena_id)
    tab = ask_screen(lena, rose)
    if is_from_hint {
      tab.click("Use this question")
    } else {
      tab.type(field, "Who was Tom?")
      tab.click("Love and marriage")
    }

    as_left = form_on(tab)
    _ = remember(rose, "The shop", in_year(1975), [lena_id])
    test_tabs.wait(3s)
    tab.reload()
    expect hint_on(tab)[0] == "Ask about Rose's forties" and form_on(tab) == as_left
    tab.click("Use this question")
    expect tab.is_visible("Replace what you've typed?")
  })
}

test "a hint with no place to start has no button" with scenarios, test_tabs {
  play(() => {
    (rose, lena, _) = rose_and_lena()
    tab = ask_screen(lena, rose)
    for subject in [Subject.home, :pastimes, :parents, :school, :food, :traditions] {
      rose.send(Server.memoirs.close_subject(subject))
    }

    test_tabs.wait(3s)
    expect hint_on(tab) == ["Ask about Rose's childhood", "1942 to 1951: no memories yet"]
    expect not tab.is_visible("Use this question")
  })
}

test "on a phone the hint fits above the form, and leaves the cursor in view"
    with scenarios, test_tabs {
  play(() => {
    (rose, lena, lena_id) = rose_and_lena()
    _ = write_three(rose, lena_id)
    tab = ask_screen(lena, rose)
    tab.resize(360, 740)
    (hint, form) = (tab.bounding_box(css(".hint")), tab.bounding_box(css("#question")))
    expect hint.y + hint.height <= form.y and not tab.overflows_horizontally(css("html"))

    // Spaces aren't worth asking about.
    tab.type(field, "  ")
    tab.press("left")
    tab.click("Use this question")
    press_keys(tab, " Why?")
    box = tab.bounding_box(field)
    expect form_on(tab) == ("{working_day} Why?", "Work") and 0.0 <= box.y <= 740.0 - box.height

    // Words that are already there need no question either, and the cursor still goes to the end.
    tab.type(field, working_day)
    tab.press("left")
    tab.click("Use this question")
    press_keys(tab, "!")
    expect tab.value(field) == "{working_day}!"
  })
}
