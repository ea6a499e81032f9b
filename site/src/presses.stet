// What a press of Launch does, which depends on when it comes.
//
// A double click mustn't launch twice, and a weak launch mustn't be tried unseen. So trying one
// takes a fresh press: one that didn't begin while the train was busy, and doesn't end a double
// click that did.
import ./aiming
import ./driving
import ./phase

pub const double_click_time = 400ms

var last_press_while_busy = Clock.monotonic() - double_click_time

// A pointer or Space clicks as it's let go, by when the button may have become Try anyway.
var went_down_while_busy = false

pub fn button_down() { @went_down_while_busy = not phase.is_standing }

pub fn button_click() {
  press(began_while_busy: replace(edit @went_down_while_busy, false))
}

// The shortcut acts as it goes down.
pub fn shortcut() { press(began_while_busy: false) }

fn press(began_while_busy: Bool) {
  if not driving.can_launch { return }
  now = Clock.monotonic()
  if phase.journey is some(journey) {
    @last_press_while_busy = now
    if now - journey.set_off_at > double_click_time { phase.line_up(aiming.choice) }
  } else {
    is_fresh = not began_while_busy and now - @last_press_while_busy >= double_click_time
    if is_fresh or not driving.can_try_anyway { driving.drive() }
  }
}
