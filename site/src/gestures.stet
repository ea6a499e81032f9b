// Keeps moving the picture apart from using the controls that are in it, so that no click, touch or
// key does both.
import ./following
import ./presses { double_click_time }
import ./zooming

// A press on a control doesn't zoom.
//
// Zoomable has to hear such a press, which may begin a drag or a pinch. It may then take it for
// either half of a double click, so its zoom is taken back at that press's lift, and at the next.
type ControlPress = down | just_lifted | long_past

var control_press = ControlPress.long_past

pub fn press_control() { @control_press = :down }

pub fn lift() {
  match @control_press {
    :down => {
      // The control stays under the finger for as long as a second tap may be on its way.
      following.pause(double_click_time)
      @control_press = :just_lifted
    }
    :just_lifted => @control_press = :long_past
    :long_past => return
  }

  zooming.take_back()
}

// A finger that has moved the picture doesn't tap.
//
// It may still be near enough to where it began for the browser to call it a tap.
var moves_before_press = 0

pub fn press() { @moves_before_press = zooming.moves_by_hand }

pub fn has_slid() -> Bool { zooming.moves_by_hand != @moves_before_press }

// The arrows stay in a zoomed picture that has the focus.
//
// At the picture's edge, Zoomable lets an arrow go by, to set the strength or scroll the page.
pub fn keep_arrows(key: KeyEvent) {
  is_arrow = key.key.starts_with("Arrow") and not (key.alt or key.ctrl or key.meta)
  if is_arrow
      and zooming.scale > 1.0
      and not Window.find(".zoomable-frame:focus", "id").is_empty() {
    key.stop_propagation()
    key.prevent_default()
  }
}
