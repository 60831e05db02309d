// The first screen.
import ../../src/memoirs
import ./layout { Field, Shell }

view HomeScreen() at "/" in Shell {
  live has_memoir = await Server.memoirs.is_started()

  if @has_memoir { <h1>"Your memoir"</h1> } else { <StartMemoir/> }
}

view StartMemoir() {
  <form class="card" on.submit={await Server.memoirs.start(form)}>
    <h2>"Tell your own story"</h2>
    <p class="muted">
      "You'll get one question at a time, and you choose who reads each answer. Your year of birth lets us put them in order."
    </p>
    <Field
      label="The year you were born"
      name="birth_year"
      class="year"
      inputmode="numeric"
      autocomplete="bday-year"
      required
    />
    <footer><button class="primary">"Start my memoir"</button></footer>
  </form>
}
