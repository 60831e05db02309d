// A dialog's yes may open just where she pressed. A second press there, before she could have read
// the question, mustn't answer it.
import browser

const reading_time = 1.5s
const finger_pixels = 24.0

var last_outside_dialog: (MouseEvent, Moment)? = none

pub fn ignore_second_presses() {
  document.on_click(press => {
    if press.target_element?.closest("dialog") is none {
      @last_outside_dialog = (press, Clock.now())
    } else if is_second_press(press) {
      press.stop_propagation()
    }
  }, capture: true)
}

// This looks at the time first, since reading a position moves a test into Chromium. A key's press
// has a `detail` of 0.
fn is_second_press(press: MouseEvent) -> Bool {
  @last_outside_dialog is some((first, at))
    and at < Clock.now() < at + reading_time
    and press.detail > 0
    and (press.client_x - first.client_x).abs() < finger_pixels
    and (press.client_y - first.client_y).abs() < finger_pixels
}
