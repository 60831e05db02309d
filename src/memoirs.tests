import test_tabs { open_tab }
import server/scenarios
import ./account { join_by_form }
import ./cast { grandmother }
import ./main { play }

test "a newcomer starts a memoir, with a year that could be theirs" with scenarios, test_tabs {
  play(() => {
    tab = open_tab("/")
    join_by_form(tab, "Rose")
    for (year, refusal) in [
      ("42", "Enter a year of four digits, such as 1962."),
      ("2028", "That year hasn't come yet."),
      ("1842", "That would make you 185. Please check the year."),
    ] {
      tab.type("The year you were born", year)
      tab.click("Start my memoir")
      expect tab.is_visible(refusal)
    }

    tab.type("The year you were born", "1942")
    tab.click("Start my memoir")
    expect not tab.is_visible("Start my memoir")
    tab.visit("/account")
    expect tab.value("The year you were born") == "1942"
  })
}

test "she corrects her year of birth, but can't start over" with scenarios, test_tabs {
  play(() => {
    rose = grandmother("Rose")
    tab = rose.open_tab("/account")
    tab.type("The year you were born", "1941")
    tab.click("Save the year")
    expect rose.send(Server.memoirs.start(1950)) fails e
      and e.message == "You've already started your memoir."
    expect rose.send(Server.memoirs.my_birth_year()) == 1941
  })
}
