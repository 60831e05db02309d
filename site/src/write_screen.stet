// Where the storyteller writes a new memory.
import drafts
import editing { Draft }
import router
import widgets/toasts
import ../../src/dates { When }
import ../../src/memories { Choices, Details }
import ../../src/prompts { WaitingQuestion }
import ./layout { Shell }
import ./memory_fields { MemoryFields }
import ./prompt_card { InvitationHeading, QuestionHeading }
import ./unfinished { HowLongKept }

view WriteScreen() at "/write" in Shell {
  live choices = await Server.memories.choices()

  <title>"Write a memory"</title>
  <h1>"What's on your mind?"</h1>
  <NewMemoryForm choices={@choices}/>
}

view AnswerScreen(id: Text) at "/write/question/{id}" in Shell {
  live asked = await Server.prompts.question(id)
  live choices = await Server.memories.choices()

  <title>"Write your answer"</title>
  <div class="stack">
    if @asked is some(asked) {
      <QuestionHeading asked={asked}/>
    } else {
      <h1>"Write a memory"</h1>
      <p class="muted">
        "The question is no longer waiting, but what you write will still go in your book."
      </p>
    }
  </div>
  <NewMemoryForm asked={@asked} choices={@choices}/>
}

view DecadeScreen(number: Int) at "/write/decade/{number}" in Shell {
  live invitation = await Server.prompts.invitation(number)
  live choices = await Server.memories.choices()

  <title>"Write a memory"</title>
  <div class="stack"><InvitationHeading invitation={@invitation}/></div>
  <NewMemoryForm choices={@choices}/>
}

// Only a whole date can choose a case, so this gives one and then blanks its year.
fn ask_for_year(edit when: Draft<When>) {
  when.set(:in_year(2000))
  editing.enter(edit when.in_year, "")
}

view NewMemoryForm(asked: WaitingQuestion? = none, choices: Choices) {
  var draft = Draft<Details>.blank().preset((edit new) => ask_for_year(edit new.when))

  <form
    class="card memory-form"
    edits={edit @draft}
    key={1}
    on.submit={
      _ = await Server.memories.write(asked?.id, form)
      form.reset()
      toasts.show("It's in your book.", kind: :success)
      router.push("/")
    }
  >
    <MemoryFields draft={edit @draft} choices={choices}/>
    if asked is some(question) and not (@draft.readers.value() else []).has(question.asker_id) {
      <p class="alert left-out">
        "{question.asker} asked this, but will only see your answer if you tick their name."
      </p>
    }
    <HowLongKept/>
    <drafts.Autosave name="new memory"/>
    <footer>
      <button class="primary">"Save this memory"</button>
      <a class="button ghost" href="/">"Finish later"</a>
    </footer>
  </form>
}
