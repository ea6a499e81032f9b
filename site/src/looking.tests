// Looking round the city, by moving and zooming the picture.
import random
import test_tabs { BrowserTab, css, wait }
import ./driver { listed, open_game, open_rush_hour, pencil, select, selected, summary }

with test_tabs

const frame = css(".zoomable-frame")

fn click_the_sky(tab: BrowserTab) {
  tab.point_at(frame, 1250.0, 200.0)
  tab.pointer_down()
  tab.pointer_up()
  wait(1s)
}

test "the arrows take a zoomed picture to each edge, and leave the selected entry alone" {
  set_time_limit(120s)
  tab = open_rush_hour()
  tab.resize(1366, 768)
  pencil(tab, "6E 1E 3S 6E 1E 8E 6E")
  select(tab, 3)
  tab.click("Zoom in")
  click_the_sky(tab)
  for _ in 0..20 { tab.press("right") }
  wait(1s)
  expect selected(tab) == ["3 Scenic 4 out, 3 in"] and tab.is_focused(frame)
  expect tab.bounding_box(css(".scene")).x.is_near(-1366.0, 1.0)
  tab.key_down("left")
  for _ in 0..40 {
    wait(50ms)
    tab.key_repeat("left")
  }

  tab.key_up("left")
  wait(1s)
  expect selected(tab) == ["3 Scenic 4 out, 3 in"] and tab.is_focused(frame)
  expect tab.bounding_box(css(".scene")).x.is_near(0.0, 1.0)
  for _ in 0..2 {
    expect listed(tab) == "6e 1e 3s 6e 1e 8e 6e"
    expect summary(tab) == "Plan: 16 of 16 at work after 7 launches."
    tab.reload()
  }
}

test "the arrows set the strength unless the picture is zoomed in and has the focus" {
  set_time_limit(120s)
  tab = open_game()
  tab.resize(1366, 768)
  tab.click("Zoom in")
  click_the_sky(tab)
  for _ in 0..12 { tab.press("right") }
  expect driver.chosen(tab) == "1E"
  tab.click("Show all")
  tab.press("right")
  expect driver.chosen(tab) == "2E"
  click_the_sky(tab)
  tab.press("right")
  expect driver.chosen(tab) == "3E"
  tab.click("Zoom in")
  tab.press("right")
  expect driver.chosen(tab) == "4E"

  // The other keys always reach the game.
  click_the_sky(tab)
  tab.press("7")
  expect driver.chosen(tab) == "7E"
}

type Look = arrow | zoom_key | zoom_button | double_click | wheel | drag | drag_a_halt | pinch

// Each of these is done for long enough that it can run into an edge, or the limit of the zoom.
fn look(tab: BrowserTab, way: Look, edit dice: random.Rng) {
  box = tab.bounding_box(frame)
  (x, y) = (box.width * dice.float(), box.height * dice.float())
  match way {
    :arrow => {
      if driver.scale(tab) == 1.0 { tab.press_in(frame, "+") }
      key = ["left", "right", "up", "down"][dice.below(4)]
      tab.focus(frame)
      tab.key_down(key)
      for _ in 0..32 { tab.key_repeat(key) }
      tab.key_up(key)
      expect tab.is_focused(frame)
    }
    :zoom_key => {
      key = ["+", "-", "0"][dice.below(3)]
      for _ in 0..3 { tab.press_in(frame, key) }
    }
    :zoom_button => {
      button = ["Zoom in", "Zoom out", "Show all"][dice.below(3)]
      for _ in 0..3 { tab.press_in(button, "space") }
    }
    :double_click => {
      tab.press_in(frame, "0")
      wait(1s)
      tab.point_at(frame, 5.0, 5.0)
      tab.double_click(frame)
    }
    :wheel => tab.scroll_by(frame, 9.0 * (x - box.width / 2.0), 9.0 * (y - box.height / 2.0))
    :drag | :drag_a_halt => {
      if way is :drag {
        tab.point_at(frame, 5.0, 5.0)
      } else {
        tab.press_in(frame, "0")
        wait(1s)
        tab.hover(css(".marker", text: "8"))
      }

      tab.pointer_down()
      tab.point_at(frame, x, y)
      tab.pointer_up()
    }
    :pinch => {
      tab.finger_down(frame, x, y / 2.0)
      tab.finger_down(frame, 5.0, 5.0, finger: 2)
      tab.finger_move(frame, box.width / 2.0, box.height / 2.0, finger: 2)
      for finger in [2, 1] { tab.finger_up(finger: finger) }
    }
  }

  wait(1s)
}

test "however the picture is moved or zoomed, the choice and the timetable stay as they were" {
  set_time_limit(300s)
  (width, height, seed) = each((1366, 768, 0), (360, 640, 1))
  var dice = random.new(seed), ways = List.filled(6, Look.arrow) + Look.all + Look.all
  dice.shuffle(edit ways)
  tab = open_rush_hour()
  tab.set_reduced_motion(true)
  tab.resize(width, height)
  pencil(tab, "6E 1E 3S")
  if each(false, true) { select(tab, 3) }
  before = (driver.chosen(tab), listed(tab), selected(tab))
  for way in ways {
    look(tab, way, edit dice)
    expect (way, (driver.chosen(tab), listed(tab), selected(tab))) == (way, before)
  }
}

test "a finger that slides from a halt or the junction's arrow either taps it or moves the picture" {
  set_time_limit(120s)
  tab = open_game(has_touch: true)
  tab.set_reduced_motion(true)
  tab.resize(390, 800)
  (control, tapped) = each((css(".marker", text: "7"), Text("7E")), (css(".switch"), Text("8S")))
  var results = Set<Text>()
  for slide in [13, 1, 22, 4, 19, 7, 16, 10] {
    for key in ["4", "8"] { tab.press(key) }
    tab.click("Express")
    wait(1s)
    (box, city) = (tab.bounding_box(control), tab.bounding_box(css(".scene")))
    (x, y) = (box.x + box.width / 2.0, box.y + box.height / 2.0)
    tab.finger_down(css("main"), x, y)
    tab.finger_move(css("main"), x + F64(slide), y)
    has_moved = tab.bounding_box(css(".scene")) != city
    tab.finger_up()
    wait(1s)
    expect (slide, driver.chosen(tab)) == (slide, if has_moved { "8E" } else { tapped })
    results.add(driver.chosen(tab))
  }

  expect results.size == 2
}

test "a slow tap still works after a zoom, while the picture is following the train" {
  set_time_limit(120s)
  tab = open_game(has_touch: true)
  tab.resize(390, 800)
  for key in ["8", "l"] { tab.press(key) }
  for (button, scale) in [("Zoom in", 4.0), ("Zoom out", 2.0), ("Show all", 1.0)] {
    tab.finger_down(button, 15.0, 15.0)
    wait(300ms)
    tab.finger_up()
    wait(300ms)
    expect driver.scale(tab).is_near(scale, 0.001)
  }
}
