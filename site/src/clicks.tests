// Clicks and taps on the picture's controls: the numbered halts, and the junction's arrow.
import test_tabs { BrowserTab, css, open_blank_tab, wait }
import ./driver {
  Device, chosen, laptop, middle_of, open_game, open_on, phone, pick_morning, press_at, scale,
}

with test_tabs

test "a double click on the junction's arrow switches it twice, and one on a halt picks it" {
  tab = open_game()
  tab.resize(1280, 720)
  tab.double_click(css(".switch"))
  wait(1s)
  expect tab.attribute("Express", "aria-pressed") == "true" and scale(tab) == 1.0
  tab.double_click(css(".marker", text: "5"))
  wait(1s)
  expect tab.attribute("Strength 5", "aria-pressed") == "true" and scale(tab) == 1.0
}

// Each press has to do just what the next of `buttons` does, and leave the same picture.
fn expect_presses_match(tab: BrowserTab, device: Device, target: Str, buttons: [Text]) {
  driver.aim(tab, "4E")
  choices = buttons.map(button => {
    tab.click(button)
    chosen(tab)
  })

  picture = tab.bounding_box(css(".scene"))
  driver.aim(tab, "4E")
  wait(500ms)
  spot = middle_of(tab, target)
  for choice in choices {
    press_at(tab, device, spot)
    expect chosen(tab) == choice
  }

  wait(500ms)
  expect tab.bounding_box(css(".scene")) == picture
}

// On each track, these launches leave the train just short of the junction.
const approaches: List<(Text, Text)> = [
  ("First Day", "5E"), ("Uphill Struggle", "3E 7E"), ("All Hands", "4E"), ("Rush Hour", "6E"),
]

test "on every track, quick presses on the arrow or a halt do just what its buttons do" {
  set_time_limit(300s)
  device = each(laptop, phone)
  (title, approach) = approaches[each(0..approaches.size)]
  tab = open_on(device)
  pick_morning(tab, title)
  driver.launch(tab, approach)
  for presses in [2, 3] {
    branches: List<Text> = ["Scenic", "Express", "Scenic"]
    expect_presses_match(tab, device, css(".switch"), branches[..presses])
    for strength in [1, 3, 4] {
      halt = css(".marker", text: "{strength}")
      expect_presses_match(tab, device, halt, List.filled(presses, "Strength {strength}"))
    }
  }
}

test "on a phone, a halt can be tapped, and the picture follows the preview" {
  tab = open_blank_tab()
  tab.add_touch_screen()
  tab.resize(390, 800)
  tab.visit("/")
  tab.click("Strength 4")
  wait(1s)
  tab.tap(css(".marker", text: "5"))
  wait(1s)
  expect tab.attribute("Strength 5", "aria-pressed") == "true"
  expect 0.0 < tab.bounding_box(css(".marker.chosen")).x < 360.0
}

test "a finger that slides from a halt or the junction's arrow either taps it or moves the picture" {
  set_time_limit(120s)
  tab = open_game(has_touch: true)
  tab.set_reduced_motion(true)
  tab.resize(390, 800)
  (control, tapped) = each((css(".marker", text: "7"), Text("7E")), (css(".switch"), Text("8S")))
  var results = Set<Text>()
  for slide in [13, 1, 22, 4, 19, 7, 16, 10] {
    for key in ["4", "8"] { tab.press(key) }
    tab.click("Express")
    wait(1s)
    (box, city) = (tab.bounding_box(control), tab.bounding_box(css(".scene")))
    (x, y) = (box.x + box.width / 2.0, box.y + box.height / 2.0)
    tab.finger_down(css("main"), x, y)
    tab.finger_move(css("main"), x + F64(slide), y)
    has_moved = tab.bounding_box(css(".scene")) != city
    tab.finger_up()
    wait(1s)
    expect (slide, chosen(tab)) == (slide, if has_moved { "8E" } else { tapped })
    results.add(chosen(tab))
  }

  expect results.size == 2
}
