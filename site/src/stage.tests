import test_tabs { BrowserTab, css, open_blank_tab, wait }
import ./driver { open_game, pick_morning }

with test_tabs

test "the page fits a phone, a tablet and a laptop, with Launch on the screen" {
  (width, height) = each((360, 640), (667, 375), (800, 1100), (1280, 720))
  tab = open_blank_tab()
  tab.resize(width, height)
  tab.visit("/")
  expect not tab.overflows_horizontally(css("html"))
  button = tab.bounding_box("Launch")
  expect button.y + button.height <= F64(height)
}

test "on a laptop, the whole city stays in view" {
  tab = open_blank_tab()
  tab.resize(1280, 720)
  tab.visit("/")
  tab.click("Strength 4")
  wait(1s)
  (frame, city) = (tab.bounding_box(css("#stage")), tab.bounding_box(css(".scene")))
  expect city.y.is_near(frame.y, 1.0) and city.height.is_near(frame.height, 1.0)
}

test "on a phone, a halt can be tapped, and the picture follows the preview" {
  tab = open_blank_tab()
  tab.add_touch_screen()
  tab.resize(390, 800)
  tab.visit("/")
  tab.click("Strength 4")
  wait(1s)
  tab.tap(css(".marker", text: "5"))
  wait(1s)
  expect tab.attribute("Strength 5", "aria-pressed") == "true"
  expect 0.0 < tab.bounding_box(css(".marker.chosen")).x < 360.0
}

fn open_on_phone(width: Int, height: Int) -> BrowserTab {
  tab = open_game()
  tab.resize(width, height)
  tab.set_reduced_motion(true)
  tab.reload()
  tab
}

fn is_in_frame(tab: BrowserTab, target: Str) -> Bool {
  (frame, box) = (tab.bounding_box(css("#stage")), tab.bounding_box(target))
  frame.x <= box.x <= frame.x + frame.width - box.width
    and frame.y <= box.y <= frame.y + frame.height - box.height
}

test "on a small phone, the longest train is seen to stall at its hill" {
  tab = open_on_phone(360, 640)
  pick_morning(tab, "12. Rush Hour")
  tab.click("Strength 5")
  wait(1s)
  expect is_in_frame(tab, css(".turn-back")) and is_in_frame(tab, css(".hill", text: "6+"))
}
