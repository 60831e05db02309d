// Puts a hint's question in ask_screen.stet's form. These go through the page's elements, each for
// the reason that it gives, and depend on that form's ids.
import form_state
import ../../share/subjects { Subject }
import ../../src/ideas { Idea }

// Whether the form offers this subject now. A handler keeps the parameters that it began with, so
// after a dialog it can't tell from those.
pub fn offers(subject: Subject) -> Bool { not Window.find(chip(subject), "").is_empty() }

// After a reload, Stet only puts back what was entered in a field, and not what code has put in a
// var. So this enters the words as a person would, and clicks the subject, since `form_state.enter`
// can't choose a radio button.
pub fn enter(question: Idea) {
  await form_state.enter("question", "text", question.text)
  Window.click_match(chip(question.subject), 0)
  Window.focus("question-text")
  Window.place_caret("question-text", question.text)
}

fn chip(subject: Subject) -> Text { "#question [value={subject.name}]" }
