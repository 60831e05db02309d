// Where the storyteller closes a subject, whether or not anyone has asked about it.
import ../../share/subjects { Subject }
import ../../src/memoirs
import ./confirmations { ask_to_close }
import ./layout { Shell }

view SubjectsScreen() at "/subjects" in Shell {
  live closed = await Server.memoirs.closed_subjects()

  <title>"Subjects"</title>
  <hgroup>
    <h1>"Subjects"</h1>
    <p>
      "These are the things that you may be asked about. Close one, and it will never come up again."
    </p>
  </hgroup>
  <ul class="subjects">
    for subject in Subject.all if not @closed.has(subject) {
      <li>
        <span>{subject.label}</span>
        <button
          class="ghost small"
          aria-label="Close {subject.label}"
          on.click={await ask_to_close(subject)}
        >
          "Close"
        </button>
      </li>
    }
  </ul>

  // These are folded away, so that she only meets them if she looks.
  if not @closed.is_empty() {
    <details>
      <summary>"You've closed {@closed.size.with_noun("subject", "subjects")}"</summary>
      <ul class="closed">
        for subject in @closed { <li>{subject.label}</li> }
      </ul>
    </details>
  }
}
