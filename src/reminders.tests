import test_tabs
import server/scenarios { Checkpoint, checkpoint, kill, last_as_reply, move_clock, start, wait }
import ./account { signed_in }
import ./cast { grandmother, in_year, relative_of, remember, send_question }
import ./main { play }
import ./memories

fn mails_since(since: Checkpoint) -> Int { since.outgoing_calls("MAIL Rose@example.com").size }

fn let_days_pass(days: Int) {
  move_clock(24h * days)
  wait(2m)
}

test "a reminder comes a week after her last memory, and doesn't quote the question"
    with scenarios {
  play(() => {
    rose = grandmother("Rose")
    _ = send_question(relative_of(rose, "Lena").0, rose, :war, "Were you afraid?")
    since = checkpoint()
    let_days_pass(3)
    _ = remember(rose, "Snow", in_year(1947))
    let_days_pass(6)
    expect mails_since(since) == 0

    kill()
    start([])
    let_days_pass(1)
    expect mails_since(since) == 1 and since.outgoing_calls("MAIL").size == 1
    text = last_as_reply(since.outgoing_calls("MAIL")).body
    expect text.contains("Dear Rose")
      and text.contains("https://app.example")
      and not text.contains("afraid")
  })
}

test "a swap doesn't put off her reminder" with scenarios {
  play(() => {
    rose = grandmother("Rose")
    (snow, rain) = (remember(rose, "Snow", in_year(1947)), remember(rose, "Rain", in_year(1947)))
    since = checkpoint()
    let_days_pass(6)
    rose.send(Server.memories.swap(snow, rain))
    let_days_pass(1)
    expect mails_since(since) == 1
  })
}

test "reminders pause after four that she doesn't answer, until she writes" with scenarios {
  play(() => {
    _ = grandmother("Rose")
    since = checkpoint()
    for _ in 0..6 { let_days_pass(7) }
    expect mails_since(since) == 4

    // Her session has run out by now.
    _ = remember(signed_in("Rose"), "Snow", in_year(1947))
    let_days_pass(7)
    expect mails_since(since) == 5
  })
}

test "she turns reminders off, and writing doesn't turn them on" with scenarios, test_tabs {
  play(() => {
    rose = grandmother("Rose")
    (tab, since) = (rose.open_tab("/account"), checkpoint())
    expect tab.is_checked("Email me a reminder each week")
    tab.click("Email me a reminder each week")
    _ = remember(rose, "Snow", in_year(1947))
    let_days_pass(8)
    expect mails_since(since) == 0

    tab.click("Email me a reminder each week")
    let_days_pass(8)
    expect mails_since(since) == 1
  })
}
