// Quick clicks and taps on the picture.
import test_tabs { BrowserTab, css, wait }
import ./driver { Device, chosen, laptop, open_game, open_on, phone, pick_morning, scale }
import ./point { Point }

with test_tabs

test "a double click on the junction's arrow switches it twice, and one on a halt picks it" {
  tab = open_game()
  tab.resize(1280, 720)
  tab.double_click(css(".switch"))
  wait(1s)
  expect tab.attribute("Express", "aria-pressed") == "true" and scale(tab) == 1.0
  tab.double_click(css(".marker", text: "5"))
  wait(1s)
  expect tab.attribute("Strength 5", "aria-pressed") == "true" and scale(tab) == 1.0
}

fn middle_of(tab: BrowserTab, target: Str) -> Point {
  box = tab.bounding_box(target)
  Point { x: box.x + box.width / 2.0, y: box.y + box.height / 2.0 }
}

// A quick hand comes down on the same spot of the screen, whatever has moved since.
fn press_at(tab: BrowserTab, device: Device, spot: Point) {
  if device.has_touch {
    tab.finger_down(css("main"), spot.x, spot.y)
    tab.finger_up()
  } else {
    tab.point_at(css("main"), spot.x, spot.y)
    tab.pointer_down()
    tab.pointer_up()
  }

  wait(200ms)
}

// Each press has to do just what the next of `buttons` does, and leave the same picture.
fn expect_presses_match(tab: BrowserTab, device: Device, target: Str, buttons: [Text]) {
  driver.aim(tab, "4E")
  choices = buttons.map(button => {
    tab.click(button)
    chosen(tab)
  })

  picture = tab.bounding_box(css(".scene"))
  driver.aim(tab, "4E")
  wait(500ms)
  spot = middle_of(tab, target)
  for choice in choices {
    press_at(tab, device, spot)
    expect chosen(tab) == choice
  }

  wait(500ms)
  expect tab.bounding_box(css(".scene")) == picture
}

// On each track, these launches leave the train just short of the junction.
const approaches: List<(Text, Text)> = [
  ("First Day", "5E"), ("Uphill Struggle", "3E 7E"), ("All Hands", "4E"), ("Rush Hour", "6E"),
]

test "on every track, quick presses on the arrow or a halt do just what its buttons do" {
  set_time_limit(300s)
  device = each(laptop, phone)
  (title, approach) = approaches[each(0..approaches.size)]
  tab = open_on(device)
  pick_morning(tab, title)
  driver.launch(tab, approach)
  for presses in [2, 3] {
    branches: List<Text> = ["Scenic", "Express", "Scenic"]
    expect_presses_match(tab, device, css(".switch"), branches[..presses])
    for strength in [1, 3, 4] {
      halt = css(".marker", text: "{strength}")
      expect_presses_match(tab, device, halt, List.filled(presses, "Strength {strength}"))
    }
  }
}

test "two quick presses don't zoom if either of them is on a control" {
  set_time_limit(120s)
  device = each(laptop, phone)
  tab = open_on(device)

  // These are just inside and just outside the chosen halt.
  halt = css(".marker.chosen")
  edge = Point { ..middle_of(tab, halt), x: tab.bounding_box(halt).x }
  before = scale(tab)
  for x in each([3.0, -3.0], [-3.0, 3.0]) { press_at(tab, device, edge + Point { x }) }
  wait(1s)
  expect scale(tab) == before
}

test "two quick presses anywhere else still zoom, even right after one on a control" {
  set_time_limit(120s)
  device = each(laptop, phone)
  tab = open_on(device)
  before = scale(tab)
  sky = Point { x: 20.0, y: tab.bounding_box(css("#stage")).y + 20.0 }
  for spot in [middle_of(tab, css(".marker.chosen")), sky, sky] { press_at(tab, device, spot) }
  wait(1s)
  expect scale(tab).is_near(2.0 * before, 0.001)
}

test "a pinch can begin on a halt" {
  tab = open_on(phone)
  halt = middle_of(tab, css(".marker.chosen"))
  tab.finger_down(css("main"), halt.x, halt.y)
  tab.finger_down(css("main"), halt.x, halt.y - 60.0, finger: 2)
  tab.finger_move(css("main"), halt.x, halt.y - 90.0, finger: 2)
  for finger in [2, 1] { tab.finger_up(finger: finger) }
  wait(1s)
  expect scale(tab).is_near(3.0, 0.01)
}
