// The example in README.md, step by step. Change the two together.
import test_tabs { BrowserTab, css, open_tab, role, wait }
import server/scenarios
import ./account { join_by_form }
import ./main { play }

fn begin_memory(tab: BrowserTab, text: Str, title: Str) {
  tab.type("Your memory", text)
  tab.type("A title for it", title)
}

test "the README's example ends with the book that it shows" with scenarios, test_tabs {
  play(() => {
    rose = open_tab("/")
    join_by_form(rose, "Rose")
    rose.type("The year you were born", "1942")
    rose.click("Start my memoir")

    rose.click("Family")
    (_, memoir_id) = rose.value("Your family's link").cut_last('/')
    lena = open_tab("/join/{memoir_id else ""}", browser: "Lena")
    join_by_form(lena, "Lena")
    lena.click("Ask to join the family")
    wait(3s)
    rose.click("Let in Lena")
    rose.click("Let them in")

    wait(3s)
    lena.click("Open your book")
    lena.click("Ask a question")
    lena.type("What would you like to know?", "Why did you leave the farm?")
    lena.click("Homes and moving")
    lena.click("Send the question")

    rose.click("This week")
    rose.click("Write my answer")
    begin_memory(rose, "We went to town by cart.", "The move")
    rose.type("Year", "1960")
    rose.click("Lena")
    rose.click("Save this memory")

    rose.click("Write any memory you like.")
    begin_memory(rose, "We sold buttons.", "The shop")
    rose.click("Count from another memory")
    rose.type("How many years", "2")
    rose.click("Which memory")
    rose.click(role(:option, "The move (1960)"))
    rose.click("Lena")
    rose.click("Save this memory")

    rose.click("Your book")
    rose.click("Change The move")
    rose.type("Year", "1961")
    expect rose.texts(css(".followers li")) == ["The shop, from 1962 to 1963"]
    rose.click("Save the changes")

    lena.click("Read your book")
    expect lena.texts(css(".chapter h2, .chapter h3, .chapter p")) == [
      "My teens",
      "1961 · age 19",
      "The move",
      "Lena asked: Why did you leave the farm?",
      "We went to town by cart.",
      "My twenties",
      "1963 · age 21 · 2 years after “The move”",
      "The shop",
      "We sold buttons.",
    ]
  })
}
