// Where the storyteller closes a subject, whether or not anyone has asked about it.
import widgets/dialog
import widgets/toasts
import ../../share/subjects { Subject }
import ../../src/memoirs
import ./layout { Shell }

view SubjectsScreen() at "/subjects" in Shell {
  live closed = await Server.memoirs.closed_subjects()

  <title>"Subjects"</title>
  <hgroup>
    <h1>"Subjects"</h1>
    <p>
      "These are the things that you may be asked about. Close one, and it will never come up again."
    </p>
  </hgroup>
  <ul class="subjects">
    for subject in Subject.all if not @closed.has(subject) {
      <li>
        <span>{subject.label}</span>
        <button
          class="ghost small"
          aria-label="Close {subject.label}"
          on.click={await ask_to_close(subject)}
        >
          "Close"
        </button>
      </li>
    }
  </ul>

  // These are folded away, so that she only meets them if she looks.
  if not @closed.is_empty() {
    <details>
      <summary>"You've closed {@closed.size.with_noun("subject", "subjects")}"</summary>
      <ul class="closed">
        for subject in @closed { <li>{subject.label}</li> }
      </ul>
    </details>
  }
}

pub fn ask_to_close(subject: Subject) {
  is_sure = await dialog.confirm(
    "Close “{subject.label}” for good?",
    detail: "You'll never be asked about it again, and this can't be undone. Your family will see that it's closed. What you've already written stays as it is.",
    accept: "Close it for good",
    is_destructive: true,
  )

  if not is_sure { return }
  await Server.memoirs.close_subject(subject)
  toasts.show("That subject won't come up again.", kind: :success)
}
