// The storyteller's first screen: her prompt, and how her years are filling in.
import icons { Icon }
import ../../src/prompts
import ./life_map { LifeMap }
import ./prompt_card { PromptCard }
import ./unfinished { Unfinished }

pub view ThisWeek(week: prompts.Week) {
  var wants_another = false

  <Unfinished/>
  if week.is_written and not @wants_another {
    <div class="card stack prompt">
      <p class="row asker"><Icon name={icons.circle_check}/>"It's in your book"</p>
      <h1 class="question">"That's this week's memory."</h1>
      <p class="lead">"The next question can wait, but it's ready whenever you are."</p>
      <footer class="row">
        <a class="button primary" href="/book"><Icon name={icons.book_open}/>"Read your book"</a>
        <button on.click={@wants_another = true}>"Show me the next one"</button>
      </footer>
    </div>
  } else {
    <PromptCard week={week}/>
  }
  <p class="muted aside">
    "Is something else on your mind? " <a href="/write">"Write any memory you like."</a>
  </p>
  <LifeMap life={week.life} years={week.years}/>
}
