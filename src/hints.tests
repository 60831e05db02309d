import calls { Edit }
import server/scenarios { TestClient, move_clock }
import ../share/subjects { Subject }
import ./account { joined, signed_in }
import ./cast { grandmother, memoir_of, relative_of, remember }
import ./main { play }
import ./memoirs
import ./prompts { Invitation, prompt_for }

fn hint_for(reader: TestClient, author: TestClient) -> Hint {
  reader.send(Server.hints.mine(memoir_of(author))) else panic("their questions aren't stopped")
}

// Gives the hint's first and last years, and its count.
fn years_for(reader: TestClient, author: TestClient) -> (Int, Int, Int) {
  decade = hint_for(reader, author).decade
  (decade.first_year, decade.last_year, decade.memory_count)
}

test "a hint counts only the memories in that relative's book" with scenarios {
  play(() => {
    rose = grandmother("Rose")
    ((lena, lena_id), (max, _)) = (relative_of(rose, "Lena"), relative_of(rose, "Max"))
    _ = remember(rose, "Snow", :in_year(1947), [lena_id])
    _ = remember(rose, "The diary", :in_year(1958))
    expect years_for(max, rose) == (1942, 1951, 0) and years_for(lena, rose) == (1952, 1961, 0)
    expect prompt_for(rose) == "1962 to 1971"
    expect hint_for(joined("Eve"), rose) fails e and e.kind is :not_found
  })
}

test "someone who reads everything is offered what she is" with scenarios {
  play(() => {
    rose = grandmother("Rose")
    (lena, lena_id) = relative_of(rose, "Lena")
    for _ in 0..45 {
      hint = hint_for(lena, rose)
      same = Invitation { decade: hint.decade, idea: hint.idea }
      expect rose.send(Server.prompts.this_week())?.prompt == some(:invitation(same))
      _ = remember(rose, "Another", :in_year(hint.decade.last_year), [lena_id])
    }
  })
}

test "a hint passes over closed subjects, until it has no place to start" with scenarios {
  play(() => {
    rose = grandmother("Rose")
    (lena, _) = relative_of(rose, "Lena")
    for subject in [Subject.home, :pastimes, :parents, :school, :food, :traditions] {
      expect hint_for(lena, rose).idea?.subject == subject
      rose.send(Server.memoirs.close_subject(subject))
    }

    expect hint_for(lena, rose).idea is none and years_for(lena, rose) == (1942, 1951, 0)
  })
}

test "a decade is only named once it has begun, and only up to this year" with scenarios {
  play(() => {
    rose = grandmother("Rose")
    (lena, lena_id) = relative_of(rose, "Lena")
    _ = rose.send(Server.memoirs.correct_birth_year(Edit.of(1942, 2027)))
    expect years_for(lena, rose) == (2027, 2027, 0)

    _ = rose.send(Server.memoirs.correct_birth_year(Edit.of(2027, 2018)))
    _ = remember(rose, "The swing", :in_year(2022), [lena_id])
    expect years_for(lena, rose) == (2018, 2027, 1)
    move_clock(24h * 306)
    expect years_for(signed_in("Lena"), signed_in("Rose")) == (2028, 2028, 0)
  })
}
