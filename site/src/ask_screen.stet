// Where a relative sends a question, and sees what has become of their earlier ones.
import icons { Icon }
import locale
import widgets/dialog
import widgets/toasts
import ../../share/decades
import ../../share/subjects { Subject }
import ../../src/hints { Hint }
import ../../src/ideas { Idea }
import ../../src/questions { Sent }
import ./decade_text { years_and_count }
import ./layout { Shell }
import ./question_entry

view AskScreen(memoir_id: Text) at "/books/{memoir_id}/ask" in Shell {
  live asking = await Server.questions.mine(memoir_id)
  live hint = await Server.hints.mine(memoir_id)

  <title>"Ask {@asking.storyteller}"</title>
  <header>
    <h1>"Ask {@asking.storyteller}"</h1>
    <a class="button" href="/books/{memoir_id}"><Icon name={icons.book_open}/>"Read your book"</a>
  </header>
  if @asking.is_stopped {
    <p class="alert" role="status">
      "{@asking.storyteller} isn't taking questions from you just now."
    </p>
  } else {
    <QuestionForm
      memoir_id={memoir_id}
      storyteller={@asking.storyteller}
      closed={@asking.closed}
      hint={@hint}
    />
  }
  <h2>"Your questions"</h2>
  if @asking.sent.is_empty() {
    <p class="empty">
      if @asking.is_stopped {
        "There are none."
      } else {
        "Small questions bring good stories. What did the kitchen smell like? Who lived next door?"
      }
    </p>
  }
  <ul class="list sent">
    for sent in @asking.sent { <SentRow sent={sent} memoir_id={memoir_id}/> }
  </ul>
}

view DecadeHint(hint: Hint, on.use: Idea) {
  live decade_name = decades.name(hint.decade.number)

  <aside class="hint" aria-label="A suggestion">
    <Icon name={icons.compass}/>
    <div>
      <h2>"Ask about {hint.storyteller}'s {@decade_name}"</h2>
      <p class="muted">{years_and_count(hint.decade)}</p>
      if hint.idea is some(idea) {
        <p class="idea">"One place to start: " <em>{idea.text}</em></p>
      }
    </div>
    if hint.idea is some(idea) {
      <button
        on.click={await on.use(Idea { ..idea, text: "About your {@decade_name}: {idea.text}" })}
      >
        "Use this question"
      </button>
    }
  </aside>
}

view QuestionForm(memoir_id: Text, storyteller: Str, closed: [Subject], hint: Hint?) {
  var text = ""
  live is_sending = Server.questions.ask.pending.any(call => call.args.memoir_id == memoir_id)

  fn fill_in(idea: Idea) {
    // A form that's being sent is about to be cleared.
    if @is_sending { return }

    if not @text.is_blank() and @text != idea.text {
      is_sure = await dialog.confirm(
        "Replace what you've typed?",
        detail: "The suggested question and its subject will take its place.",
        accept: "Replace it",
        decline: "Keep my words",
      )

      if not is_sure { return }
    }

    // She may have closed the subject while they were deciding.
    if not question_entry.offers(idea.subject) {
      toasts.show(
        "{storyteller} has just closed that subject, so your words are still in the form."
      )
      return
    }

    await question_entry.enter(idea)
  }

  if hint is some(shown) { <DecadeHint hint={shown} on.use={await fill_in(value)}/> }

  // Without a key, their typing wouldn't be put back after a reload if the hint had changed.
  <form
    id="question"
    class="card"
    key={memoir_id}
    on.submit={
      await Server.questions.ask(memoir_id, form)
      form.reset()
      @text = ""
      toasts.show("Your question is waiting for {storyteller}.", kind: :success)
    }
  >
    <div>
      <label>
        "What would you like to know?"
        <textarea
          id="question-text"
          class="story"
          name="text"
          value={edit @text}
          required
        ></textarea>
      </label>
    </div>
    <fieldset name="subject">
      <legend>"What is it about?"</legend>
      <div class="chips">
        for subject in Subject.all if not closed.has(subject) {
          <label>
            <input type="radio" name="subject" value={subject.name} required/>{subject.label}
          </label>
        }
      </div>
    </fieldset>
    if not closed.is_empty() {
      <p class="alert closed">
        "{storyteller} would rather not be asked about: {closed.map(it => Text(it.label)).join("; ")}."
      </p>
    }
    <p class="muted">
      "If it's answered, your name and your question go above the answer, for whoever may read it."
    </p>
    <footer><button class="primary">"Send the question"</button></footer>
  </form>
}

view SentRow(sent: Sent, memoir_id: Text) {
  <li>
    <div>
      <p class="story">{sent.text}</p>
      <small>"{sent.subject.label} · {locale.moment_date(sent.asked_at)}"</small>
    </div>
    match sent.status {
      :waiting => {
        <span class="badge warning">"Waiting"</span>
        <button
          class="ghost small"
          aria-label="Take back: {sent.text}"
          on.click={await Server.questions.take_back(memoir_id, sent.id)}
        >
          "Take back"
        </button>
      }
      :answered(position) => {
        <span class="badge success">"Answered"</span>
        <a class="button small" href="/books/{memoir_id}#memory-{position + 1}">
          "Read the answer"
        </a>
      }
      :set_aside => <span class="badge">"Set aside"</span>
    }
  </li>
}
