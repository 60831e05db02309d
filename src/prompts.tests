import tasks
import server/scenarios { TestClient, move_clock }
import ./cast { answer, grandmother, memoir_of, relative_of, remember, send_question }
import ./family
import ./main { play }
import ./memoirs

// Gives a question's words, or the years of an invitation.
fn prompt_for(author: TestClient) -> Text {
  match author.send(Server.prompts.this_week()).prompt {
    :question(it) => "{it.asker}: {it.text}"
    :invitation(it) => "{it.decade.first_year} to {it.decade.last_year}"
  }
}

test "an invitation comes after two questions, or when none is waiting" with scenarios {
  play(() => {
    rose = grandmother("Rose")
    ((lena, _), (max, _)) = (relative_of(rose, "Lena"), relative_of(rose, "Max"))
    expect prompt_for(rose) == "1942 to 1951"

    (soup, bread) =
      (send_question(lena, rose, :food, "Soup?"), send_question(lena, rose, :food, "Bread?"))
    job = send_question(max, rose, :work, "Job?")
    expect prompt_for(rose) == "Lena: Soup?"
    _ = answer(rose, soup, "Soup")
    expect prompt_for(rose) == "Max: Job?"
    _ = answer(rose, job, "Job")
    expect prompt_for(rose) == "1942 to 1951"
    _ = remember(rose, "Snow", :in_year(1947))
    expect prompt_for(rose) == "Lena: Bread?"
    _ = answer(rose, bread, "Bread")
    expect prompt_for(rose) == "1962 to 1971"
  })
}

test "a question that's put off comes back in a week, and a declined one never" with scenarios {
  play(() => {
    rose = grandmother("Rose")
    (lena, _) = relative_of(rose, "Lena")
    (soup, job) =
      (send_question(lena, rose, :food, "Soup?"), send_question(lena, rose, :work, "Job?"))
    rose.send(Server.prompts.put_off(soup))
    expect prompt_for(rose) == "Lena: Job?"
    rose.send(Server.prompts.decline(job))
    move_clock(167h)
    expect prompt_for(rose) == "1942 to 1951"
    move_clock(2h)
    expect prompt_for(rose) == "Lena: Soup?"
    expect rose.send(Server.prompts.put_off(job)) fails e
      and e.message == "That question is no longer waiting."
  })
}

test "with every subject closed, she's still invited to write, but about none of them"
    with scenarios {
  play(() => {
    rose = grandmother("Rose")
    (lena, _) = relative_of(rose, "Lena")
    id = send_question(lena, rose, :war, "Were you afraid?")
    rose.send(Server.prompts.put_off(id))
    for subject in Subject.all { rose.send(Server.memoirs.close_subject(subject)) }
    move_clock(200h)
    expect rose.send(Server.prompts.this_week()).prompt is :invitation(it) and it.idea is none
    expect rose.send(Server.prompts.question(id)) is none
  })
}

test "a question sent just as she closes its subject never reaches her" with scenarios {
  play(() => {
    rose = grandmother("Rose")
    (lena, _) = relative_of(rose, "Lena")
    asking = Server.questions.ask(memoir_of(rose), :war, "Were you afraid?")
    _ = tasks.map_index(7, i => {
      if i == 3 {
        rose.post_call(Server.memoirs.close_subject(:war))
      } else {
        lena.post_call(asking)
      }
    })

    expect prompt_for(rose) == "1942 to 1951"
  })
}

test "a removed relative's questions go with them, and a relative can't decline one"
    with scenarios {
  play(() => {
    rose = grandmother("Rose")
    ((sam, sam_id), (max, _)) = (relative_of(rose, "Sam"), relative_of(rose, "Max"))
    (will, _) =
      (send_question(sam, rose, :money, "Your will?"), send_question(max, rose, :work, "Job?"))
    max.send(Server.memoirs.start(1990))
    expect max.send(Server.prompts.decline(will)) fails _
    expect max.send(Server.prompts.question(will)) is none and prompt_for(rose) == "Sam: Your will?"

    rose.send(Server.family.turn_away(sam_id))
    rose.send(Server.family.let_in(sam_id))
    expect prompt_for(rose) == "Max: Job?"
  })
}
