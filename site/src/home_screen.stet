// The first screen: this week's prompt for a storyteller, and their books for a relative.
import ../../src/books
import ../../src/memoirs
import ../../src/prompts
import ./bookshelf { Bookshelf }
import ./layout { Field, Shell }
import ./this_week { ThisWeek }

view HomeScreen() at "/" in Shell {
  live week = await Server.prompts.this_week()
  live shelf = await Server.books.shelf()

  if @week is some(week) {
    <ThisWeek week={week}/>
  } else if @shelf.books.is_empty() and @shelf.asked.is_empty() {
    <h1>"Welcome"</h1>
    <div class="columns">
      <StartMemoir/>
      <div class="card stack">
        <h2>"Here for someone else's story?"</h2>
        <p class="muted">
          "Ask them for their family link, and open it. If they haven't begun, help them to create an account of their own, so that it's they who choose the readers."
        </p>
      </div>
    </div>
  } else {
    <Bookshelf shelf={@shelf}/>
    <details><summary>"Start a memoir of your own"</summary><StartMemoir/></details>
  }
}

view StartMemoir() {
  <form class="card" on.submit={await Server.memoirs.start(form)}>
    <h2>"Tell your own story"</h2>
    <p class="muted">
      "You'll get one question at a time, and you choose who reads each answer. Your year of birth lets us put them in order. We'll email you a reminder each week, which you can turn off."
    </p>
    <Field
      label="The year you were born"
      name="birth_year"
      class="year"
      inputmode="numeric"
      autocomplete="bday-year"
      required
    />
    <footer><button class="primary">"Start my memoir"</button></footer>
  </form>
}
