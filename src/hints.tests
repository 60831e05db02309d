import calls { Edit }
import test_tabs { BrowserTab, css }
import server/scenarios { TestClient, move_clock }
import ../share/subjects { Subject }
import ./account { joined, signed_in }
import ./cast { grandmother, memoir_of, on, recall, relative_of, remember }
import ./main { play }
import ./memoirs
import ./prompts { Invitation, prompt_for }

fn hint_for(reader: TestClient, author: TestClient) -> Hint {
  reader.send(Server.hints.mine(memoir_of(author))) else panic("their questions aren't stopped")
}

// Gives the hint's first and last years, and its count.
fn years_for(reader: TestClient, author: TestClient) -> (Int, Int, Int) {
  decade = hint_for(reader, author).decade
  (decade.first_year, decade.last_year, decade.memory_count)
}

test "a hint counts only the memories in that relative's book" with scenarios {
  play(() => {
    rose = grandmother("Rose")
    ((lena, lena_id), (max, _)) = (relative_of(rose, "Lena"), relative_of(rose, "Max"))
    _ = remember(rose, "Snow", :in_year(1947), [lena_id])
    _ = remember(rose, "The diary", :in_year(1958))
    expect years_for(max, rose) == (1942, 1951, 0) and years_for(lena, rose) == (1952, 1961, 0)
    expect prompt_for(rose) == "1962 to 1971"
    expect hint_for(joined("Eve"), rose) fails e and e.kind is :not_found
  })
}

test "someone who reads everything is offered what she is" with scenarios {
  play(() => {
    rose = grandmother("Rose")
    (lena, lena_id) = relative_of(rose, "Lena")
    for _ in 0..45 {
      hint = hint_for(lena, rose)
      same = Invitation { decade: hint.decade, idea: hint.idea }
      expect rose.send(Server.prompts.this_week())?.prompt == some(:invitation(same))
      _ = remember(rose, "Another", :in_year(hint.decade.last_year), [lena_id])
    }
  })
}

test "a hint passes over closed subjects, until it has no place to start" with scenarios {
  play(() => {
    rose = grandmother("Rose")
    (lena, _) = relative_of(rose, "Lena")
    for subject in [Subject.home, :pastimes, :parents, :school, :food, :traditions] {
      expect hint_for(lena, rose).idea?.subject == subject
      rose.send(Server.memoirs.close_subject(subject))
    }

    expect hint_for(lena, rose).idea is none and years_for(lena, rose) == (1942, 1951, 0)
  })
}

test "a decade is only named once it has begun, and only up to this year" with scenarios {
  play(() => {
    rose = grandmother("Rose")
    (lena, lena_id) = relative_of(rose, "Lena")
    _ = rose.send(Server.memoirs.correct_birth_year(Edit.of(1942, 2027)))
    expect years_for(lena, rose) == (2027, 2027, 0)

    _ = rose.send(Server.memoirs.correct_birth_year(Edit.of(2027, 2018)))
    _ = remember(rose, "The swing", :in_year(2022), [lena_id])
    expect years_for(lena, rose) == (2018, 2027, 1)
    move_clock(24h * 306)
    expect years_for(signed_in("Lena"), signed_in("Rose")) == (2028, 2028, 0)
  })
}

// ## Through the page

// It's 10 March 2027. Returns Rose, Lena and Lena's id.
fn family() -> (TestClient, TestClient, Text) {
  move_clock(24h * 9)
  rose = grandmother("Rose")
  (lena, lena_id) = relative_of(rose, "Lena")
  (rose, lena, lena_id)
}

// Writes memories of 1950, June 1955 and 1963, and returns the id of the second.
fn write_three(author: TestClient, reader_id: Text) -> Text {
  _ = remember(author, "The farm", :in_year(1950), [reader_id])
  _ = remember(author, "The wedding", :in_year(1963), [reader_id])
  recall(author, "The dance", on(:june, 1955), [reader_id])
}

fn ask_screen(asker: TestClient, author: TestClient) -> BrowserTab {
  asker.open_tab("/books/{memoir_of(author)}/ask")
}

fn hint_on(tab: BrowserTab) -> List<Text> { tab.texts(css(".hint h2, .hint p")) }

test "the first hint is her childhood, even after a story from before her birth"
    with scenarios, test_tabs {
  play(() => {
    (rose, lena, lena_id) = family()
    tab = ask_screen(lena, rose)
    childhood: List<Text> = [
      "Ask about Rose's childhood",
      "1942 to 1951: no memories yet",
      "One place to start: Walk through the first home you remember. What do you see?",
    ]

    expect hint_on(tab) == childhood
    _ = remember(rose, "My mother's village", :in_year(1930), [lena_id])
    tab.reload()
    expect hint_on(tab) == childhood
  })
}

test "the hint goes by memories for each year, and its place to start takes turns"
    with scenarios, test_tabs {
  play(() => {
    (rose, lena, lena_id) = family()
    for year in 1945..=2025 by 10 { _ = remember(rose, "In {year}", :in_year(year), [lena_id]) }
    tab = ask_screen(lena, rose)
    expect hint_on(tab) == [
      "Ask about Rose's childhood",
      "1942 to 1951: 1 memory so far",
      "One place to start: What did you play, and where?",
    ]

    for year in 1946..=2016 by 10 { _ = remember(rose, "In {year}", :in_year(year), [lena_id]) }
    test_tabs.wait(3s)
    expect hint_on(tab) == [
      "Ask about Rose's eighties",
      "2022 to 2027: 1 memory so far",
      "One place to start: Whose company did you most enjoy?",
    ]

    _ = remember(rose, "In 2026", :in_year(2026), [lena_id])
    test_tabs.wait(3s)
    expect hint_on(tab)[1] == "1942 to 1951: 2 memories so far"
  })
}

test "the hint follows a correction to her year of birth" with scenarios, test_tabs {
  play(() => {
    (rose, lena, lena_id) = family()
    _ = write_three(rose, lena_id)
    tab = ask_screen(lena, rose)
    _ = rose.send(Server.memoirs.correct_birth_year(Edit.of(1942, 1944)))
    test_tabs.wait(3s)
    expect hint_on(tab) == [
      "Ask about Rose's twenties",
      "1964 to 1973: no memories yet",
      "One place to start: Which song takes you straight back?",
    ]
  })
}
