// Decisions that she can make from her prompt as well as from their own screens. Each asks first.
import widgets/dialog
import widgets/toasts
import ../../share/subjects { Subject }
import ../../src/family
import ../../src/memoirs

pub fn ask_to_stop(person_id: Text, name: Text, email: Text) {
  is_sure = await dialog.confirm(
    "Stop questions from {name} ({email})?",
    detail: "Their waiting questions will be set aside for good, and they'll see that you aren't taking any from them. They'll keep their book. You can allow their questions again under Family.",
    accept: "Stop their questions",
    is_destructive: true,
  )

  if is_sure { await Server.family.stop_questions(person_id) }
}

pub fn ask_to_close(subject: Subject) {
  is_sure = await dialog.confirm(
    "Close “{subject.label}” for good?",
    detail: "You'll never be asked about it again, and this can't be undone. Your family will see that it's closed. What you've already written stays as it is.",
    accept: "Close it for good",
    is_destructive: true,
  )

  if not is_sure { return }
  await Server.memoirs.close_subject(subject)
  toasts.show("That subject won't come up again.", kind: :success)
}
