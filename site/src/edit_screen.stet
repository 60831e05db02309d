// Where the storyteller corrects a memory, its date or its readers, or deletes it.
import calls
import drafts
import editing { Draft }
import form_state
import locale
import router
import widgets/dialog
import widgets/toasts
import ../../share/months { Date }
import ../../src/memories { Choices, Opened }
import ./date_fields { date_in }
import ./date_preview { Effect }
import ./dated { Dated }
import ./layout { Shell }
import ./memory_fields { MemoryFields }
import ./unfinished { HowLongKept }

view EditScreen(id: Text) at "/book/{id}" in Shell {
  live opened = await Server.memories.open(id)
  live choices = await Server.memories.choices()

  // Counting from this memory, or from one that moves with it, would make a circle.
  live anchors = @choices.anchors.filter(
    it => it.id != id and not @opened.followers.any(other => other.id == it.id)
  )

  <title>"Change a memory"</title>
  <header>
    <hgroup>
      <h1>"Change a memory"</h1>
      <p>"You wrote it on {locale.moment_date(@opened.written_at, :long)}."</p>
    </hgroup>
  </header>
  <EditForm opened={@opened} choices={Choices { ..@choices, anchors: @anchors }}/>
  <div class="row"><DeleteButton opened={@opened}/></div>
}

view EditForm(opened: Opened, choices: Choices) {
  var draft = Draft.of(opened.saved.details)
  live date = date_in(@draft, choices.anchors)

  <form
    id="changes"
    class="card memory-form"
    edits={edit @draft}
    key={opened.saved.id}
    on.submit={
      await Server.memories.correct(opened.saved.id, form)
      toasts.show("Your changes have been saved.", kind: :success)
      router.return_to("/book")
    }
  >
    <MemoryFields draft={edit @draft} choices={choices} fresh_ticks={opened.fresh_ticks}>
      if not opened.followers.is_empty() {
        <Followers opened={opened} date={@date}/>
      }
    </MemoryFields>
    <HowLongKept/>
    <drafts.Autosave name="changes"/>
    <footer>
      <button class="primary">"Save the changes"</button>
      <button
        type="button"
        class="ghost"
        on.click={
          if form_state.is_dirty("changes") {
            if not await ask_to_drop_changes() { return }
            form.reset()
          }

          router.return_to("/book")
        }
      >
        "Cancel"
      </button>
    </footer>
  </form>
}

fn ask_to_drop_changes() -> Bool {
  await dialog.confirm(
    "Discard your changes?",
    detail: "They haven't been saved, and can't be brought back. The memory will stay as it was.",
    accept: "Discard them",
    decline: "Keep them",
    is_destructive: true,
  )
}

// Shows what a new date would do to the other memories, before she saves it.
view Followers(opened: Opened, date: Date?) {
  live effect: Effect = if date is some(new_date) {
    date_preview.effect_of(opened.saved.id, new_date, opened.followers)
  } else {
    :moves([])
  }

  <div class="alert followers" class.warning={@effect != :moves([])}>
    match @effect {
      :needs_month(title) => <strong>{months.month_needed_message(title)}</strong>
      :moves(moves) if moves.is_empty() => {
        <strong>"These are dated from this memory:"</strong>
        <ul>
          for it in opened.followers { <li>"{it.title}, {it.date().label()}"</li> }
        </ul>
      }
      :moves(moves) => {
        <strong>"These will move with it:"</strong>
        <ul>
          for it in moves {
            <li>"{it.title}, from {it.from.phrase()} to {it.to.phrase()}"</li>
          }
        </ul>
      }
    }
  </div>
}

view DeleteButton(opened: Opened) {
  live decision = calls.deciding_on(opened.saved)
  live reassurance = if opened.followers.is_empty() {
    ""
  } else {
    " The memories dated from it will keep their dates."
  }

  <button
    on.click={
      is_sure = await dialog.confirm(
        "Delete “{opened.saved.details.title}”?",
        detail: "It will leave everyone's book, and can't be brought back.{@reassurance}",
        accept: "Delete it",
        is_destructive: true,
      )
      if is_sure {
        await Server.memories.delete(@decision.seen)
        router.replace("/book")
      }
    }
  >
    "Delete this memory"
  </button>
}
