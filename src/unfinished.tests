// Her unfinished writing, which the page keeps on her device.
import test_tabs { BrowserTab, css, open_tab }
import server/scenarios { TestClient }
import ./account { sign_in_by_form }
import ./cast { grandmother, relative_of, remember, send_question }
import ./main { play }

const words = "The winter father left."

// ## How long it's kept

const limit = "for six months (182 days) after you last type in it"

test "the form and This week give the limit on the day that she begins" with scenarios, test_tabs {
  play(() => {
    tab = grandmother("Rose").open_tab("/")
    tab.click("Write any memory you like.")
    tab.type("Your memory", words)
    expect tab.has_text(css("form"), limit)
    tab.click("Finish later")
    expect tab.has_text(css(".alert"), limit)
  })
}
