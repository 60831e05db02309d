// Her unfinished writing, which Stet's drafts keep on her device.
import browser
import drafts
import widgets/dialog

// The limit is Stet's, and has no setting. src/unfinished.tests checks that this is true.
const how_long = "is kept for six months (182 days) after you last type in it, and is then erased. Typing in it again renews that, but just opening it doesn't."

// Goes in each form that keeps a draft.
pub view HowLongKept() {
  <p class="muted">"Unfinished writing stays on this device. It {how_long}"</p>
}

// The prompt that she began to answer may no longer be the one on show, so this leads back to it.
pub view Unfinished() {
  for draft in drafts.on_other_screens() key draft.id {
    <p class="alert">
      <span>
        "You have some unfinished writing on this device. "
        <a href={safe_href(draft.path)}>"Go back to it."</a>
        " It {how_long}"
      </span>
    </p>
  }
}

// ## Asking before it's discarded
// Stet draws "Discard" beside each draft, and "Use theirs" under a text that has also been saved
// from elsewhere. It has no way to ask first. So this catches the press on its way to such a
// button, and presses it again after a yes.

var is_confirmed = false

// `area` goes round every screen.
pub fn ask_before_discard(area: HTMLElement) {
  area.on_click(press => {
    button = press.target_element?.closest("button") else return
    if @is_confirmed or not erases_writing(button) { return }
    press.stop_propagation()
    press_if_sure(button)
  }, capture: true)
}

fn erases_writing(button: HTMLElement) -> Bool {
  (button.text_content == "Discard" and button.matches(".draft *"))
    or (button.text_content == "Use theirs" and button.matches("div:has(> label > .story) *"))
}

action press_if_sure(button: HTMLElement) {
  skip if running

  is_sure = await dialog.confirm(
    "Discard this unfinished writing?",
    detail: "It hasn't been saved, and can't be brought back.",
    accept: "Discard it",
    decline: "Keep it",
    is_destructive: true,
  )

  if not is_sure { return }
  @is_confirmed = true
  await button.click()
  @is_confirmed = false
}
