// Her unfinished writing, which Stet's drafts keep on her device.
import drafts

// The limit is Stet's, and has no setting. src/unfinished.tests checks that this is true.
const how_long = "is kept for six months (182 days) after you last type in it, and is then erased. Typing in it again renews that, but just opening it doesn't."

// Goes in each form that keeps a draft.
pub view HowLongKept() {
  <p class="muted">"Unfinished writing stays on this device. It {how_long}"</p>
}

// The prompt that she began to answer may no longer be the one on show, so this leads back to it.
pub view Unfinished() {
  for draft in drafts.on_other_screens() key draft.id {
    <p class="alert">
      <span>
        "You have some unfinished writing on this device. "
        <a href={safe_href(draft.path)}>"Go back to it."</a>
        " It {how_long}"
      </span>
    </p>
  }
}
