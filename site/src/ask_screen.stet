// Where a relative sends a question, and sees what has become of their earlier ones.
import icons { Icon }
import locale
import widgets/toasts
import ../../share/decades
import ../../share/subjects { Subject }
import ../../src/hints { Hint }
import ../../src/questions { Sent }
import ./layout { Shell }
import ./prompt_card { years_and_count }

view AskScreen(memoir_id: Text) at "/books/{memoir_id}/ask" in Shell {
  live asking = await Server.questions.mine(memoir_id)
  live hint = await Server.hints.mine(memoir_id)

  <title>"Ask {@asking.storyteller}"</title>
  <header>
    <h1>"Ask {@asking.storyteller}"</h1>
    <a class="button" href="/books/{memoir_id}"><Icon name={icons.book_open}/>"Read your book"</a>
  </header>
  if @asking.is_stopped {
    <p class="alert" role="status">
      "{@asking.storyteller} isn't taking questions from you just now."
    </p>
  } else {
    if @hint is some(hint) { <DecadeHint hint={hint}/> }
    <QuestionForm memoir_id={memoir_id} storyteller={@asking.storyteller} closed={@asking.closed}/>
  }
  <h2>"Your questions"</h2>
  if @asking.sent.is_empty() {
    <p class="empty">
      if @asking.is_stopped {
        "There are none."
      } else {
        "Small questions bring good stories. What did the kitchen smell like? Who lived next door?"
      }
    </p>
  }
  <ul class="list sent">
    for sent in @asking.sent { <SentRow sent={sent} memoir_id={memoir_id}/> }
  </ul>
}

view DecadeHint(hint: Hint) {
  <aside class="hint" aria-label="A suggestion">
    <Icon name={icons.compass}/>
    <div>
      <h2>"Ask about {hint.storyteller}'s {decades.name(hint.decade.number)}"</h2>
      <p class="muted">{years_and_count(hint.decade)}</p>
      if hint.idea is some(idea) {
        <p class="idea">"One place to start: " <em>{idea.text}</em></p>
      }
    </div>
  </aside>
}

view QuestionForm(memoir_id: Text, storyteller: Str, closed: [Subject]) {
  <form
    class="card"
    on.submit={
      await Server.questions.ask(memoir_id, form)
      form.reset()
      toasts.show("Your question is waiting for {storyteller}.", kind: :success)
    }
  >
    <div>
      <label>
        "What would you like to know?" <textarea class="story" name="text" required></textarea>
      </label>
    </div>
    <fieldset name="subject">
      <legend>"What is it about?"</legend>
      <div class="chips">
        for subject in Subject.all if not closed.has(subject) {
          <label>
            <input type="radio" name="subject" value={subject.name} required/>{subject.label}
          </label>
        }
      </div>
    </fieldset>
    if not closed.is_empty() {
      <p class="alert closed">
        "{storyteller} would rather not be asked about: {closed.map(it => Text(it.label)).join("; ")}."
      </p>
    }
    <p class="muted">
      "If it's answered, your name and your question go above the answer, for whoever may read it."
    </p>
    <footer><button class="primary">"Send the question"</button></footer>
  </form>
}

view SentRow(sent: Sent, memoir_id: Text) {
  <li>
    <div>
      <p class="story">{sent.text}</p>
      <small>"{sent.subject.label} · {locale.moment_date(sent.asked_at)}"</small>
    </div>
    match sent.status {
      :waiting => {
        <span class="badge warning">"Waiting"</span>
        <button
          class="ghost small"
          aria-label="Take back: {sent.text}"
          on.click={await Server.questions.take_back(memoir_id, sent.id)}
        >
          "Take back"
        </button>
      }
      :answered(position) => {
        <span class="badge success">"Answered"</span>
        <a class="button small" href="/books/{memoir_id}#memory-{position + 1}">
          "Read the answer"
        </a>
      }
      :set_aside => <span class="badge">"Set aside"</span>
    }
  </li>
}
