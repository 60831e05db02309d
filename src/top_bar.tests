// The bar along the top of each screen, whose links move to the bottom on a phone.
import calls { Edit }
import test_tabs { BrowserTab, css }
import server/scenarios { TestClient }
import ./account
import ./cast { asking_to_join, grandmother, in_year, memoir_of, remember }
import ./family
import ./main { play }

// She's in Bo's family too, and Anna is asking to join hers.
fn with_every_link() -> TestClient {
  (rose, bo) = (grandmother("Rose"), grandmother("Bo"))
  rose.send(Server.family.ask_to_join(memoir_of(bo)))
  bo.send(Server.family.let_in(memoir_of(rose)))
  _ = asking_to_join(rose, "Anna", email: "anna@example.com")
  rose
}

const links = ".shell > header > nav > a"
const corners = ".brand, .shell > header > .row > button"

// Whether each part of the bar is whole, inside its bar and the window, and clear of the others.
fn expect_clear(tab: BrowserTab, width: Int) {
  tab.resize(width, 800)
  boxes = tab.bounding_boxes(css("{corners}, {links}"))
  for at, box in boxes {
    is_clear = boxes[..at].all(other => not box.overlaps(other))
    expect (width, at, is_clear and 0.0 <= box.x and box.x + box.width <= F64(width))
      == (width, at, true)
  }

  bar = tab.bounding_box(css(".shell > header"))
  for box in tab.bounding_boxes(css(if width > 768 { "{corners}, {links}" } else { corners })) {
    expect (width, bar.y <= box.y and box.y + box.height <= bar.y + bar.height) == (width, true)
  }

  expect (width, tab.overflows_horizontally(css("html, {corners}, {links}"))) == (width, false)
}

test "the app's name, the five links and her account button are clear of each other"
    with scenarios, test_tabs {
  set_time_limit(2m)
  play(() => {
    tab = with_every_link().open_tab("/")
    expect tab.count(css("{corners}, {links}")) == 7
    for width in [360, 390, 768, 780, 810, 834, 900, 1024, 1080, 1280] { expect_clear(tab, width) }
  })
}

test "the bar is clear at every width, whatever her name and however many are asking"
    with scenarios, test_tabs {
  set_time_limit(5m)
  name = each("Rose", "W".repeat(100))
  play(() => {
    rose = with_every_link()
    _ = rose.send(Server.account.rename(Edit.of("Rose", Text(name))))
    for number in 2..=10 {
      _ = asking_to_join(rose, "Kin", email: "kin{number}@example.com")
    }

    tab = rose.open_tab("/family")

    // A layout is tightest just past a breakpoint, and those are whole numbers of rem.
    for rem in 23..=90 { expect_clear(tab, rem * 16 + 1) }
    expect_clear(tab, 360)
  })
}

test "on a tablet, a link to a chapter leaves its heading clear of the bar"
    with scenarios, test_tabs {
  set_time_limit(2m)
  play(() => {
    rose = grandmother("Rose")
    for year in [1950, 1960, 1970, 1980, 1990] { _ = remember(rose, "In {year}", in_year(year)) }
    tab = rose.open_tab("/book")
    tab.resize(810, 600)
    tab.click(test_tabs.role(:link, "My teens"))
    test_tabs.wait(2s)
    below = tab.bounding_box(css("h2", text: "My teens")).y
      - tab.bounding_box(css(".shell > header")).height
    expect 0.0 <= below < 100.0
  })
}
