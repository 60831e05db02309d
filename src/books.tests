import test_tabs { css }
import server/scenarios
import ./cast { grandmother, relative_of, remember, years_after, years_before }
import ./main { play }

test "her book runs in life order, in a chapter for each decade" with scenarios, test_tabs {
  play(() => {
    rose = grandmother("Rose")
    tab = rose.open_tab("/book")
    expect tab.is_visible("Your own copy, with 0 memories") and tab.count(css(".chapter")) == 0

    ((_, sam), (_, lena)) = (relative_of(rose, "Sam"), relative_of(rose, "Lena"))
    move = remember(rose, "The move", :in_year(1961), [sam, lena, sam])
    shop = remember(rose, "The shop", years_after(1, move), [sam])
    _ = remember(rose, "A dog", years_after(0, shop))
    _ = remember(rose, "My parents meet", years_before(23, move), [lena])
    _ = remember(rose, "Born", :in_year(1942))

    tab.reload()
    expect tab.texts(css(".chapter h2, .chapter h3")) == [
      "Before I was born", "My parents meet",
      "My childhood", "Born",
      "My teens", "The move",
      "My twenties", "The shop", "A dog",
    ]
    expect tab.texts(css(".dateline")) == [
      "1938 · 23 years before “The move”",
      "1942",
      "1961 · age 19",
      "1962 · age 20 · 1 year after “The move”",
      "1962 · age 20 · the same year as “The shop”",
    ]
    expect tab.texts(css(".readers"))
      == ["For Lena", "Only you", "For Lena and Sam", "For Sam", "Only you"]
  })
}
