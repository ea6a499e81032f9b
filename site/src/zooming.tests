// Zooming and moving the picture by hand.
import random
import test_tabs { BrowserTab, css, wait }
import ./circuit { Launch }
import ./driver {
  Device, is_in_frame, laptop, listed, middle_of, open_game, open_on, open_rush_hour, pencil, phone,
  pick_morning, press_at, scale, select, selected, summary,
}
import ./following { expect_preview_in_frame }
import ./model { Model }
import ./mornings
import ./point { Point }

with test_tabs

const frame = css(".zoomable-frame")

type Zooming = button | in_and_out | key | double_click | pinch

fn zoom_by_hand(tab: BrowserTab, way: Zooming) {
  match way {
    :button => tab.click("Zoom in")
    :in_and_out => for button in ["Zoom in", "Zoom out"] { tab.click(button) }
    :key => tab.press_in(frame, "-")
    :double_click => {
      tab.point_at(frame, 5.0, 5.0)
      tab.double_click(frame)
    }
    :pinch => {
      tab.finger_down(frame, 5.0, 5.0)
      tab.finger_down(frame, 105.0, 5.0, finger: 2)
      tab.finger_move(frame, 155.0, 5.0, finger: 2)
      for finger in [2, 1] { tab.finger_up(finger: finger) }
    }
  }

  wait(1s)
}

test "a zoom by hand stands, and follows the lead car, until a morning is picked" {
  set_time_limit(120s)
  tab = open_on(Device { width: 360, height: 640 })
  pick_morning(tab, "Rush Hour")
  tab.click("Strength 6")
  zoom_by_hand(tab, Zooming.all[each(0..Zooming.all.size)])
  chosen = scale(tab)
  for key in ["1", "8", "l", "z", "r"] {
    tab.press(key)
    wait(2s)
    expect scale(tab).is_near(chosen, 0.001) and is_in_frame(tab, css(".ghost [data-car='0']"))
  }

  tab.resize(844, 390)
  wait(1s)
  expect scale(tab).is_near(chosen, 0.001) and is_in_frame(tab, css(".ghost [data-car='0']"))
  pick_morning(tab, "Rush Hour")
  expect_preview_in_frame(tab, Model(mornings.all[11]), Launch { strength: 1, branch: :express })
}

test "another morning or a reload ends a zoom by hand, on a phone and on a laptop" {
  set_time_limit(120s)
  (width, height, usual) = each((360, 640, 2.0), (1280, 720, 1.0), (1280, 450, 1.0))
  tab = open_on(Device { width, height })
  for reloads in [false, true] {
    tab.click("Zoom in")
    tab.click("Strength 2")
    expect scale(tab).is_near(2.0 * usual, 0.001)
    if reloads { tab.reload() } else { pick_morning(tab, "Musical Chairs") }
    wait(1s)
    expect scale(tab).is_near(usual, 0.001)
  }
}

test "Show all stands on a phone that's been turned upright" {
  tab = open_on(Device { width: 844, height: 390 })
  pick_morning(tab, "Rush Hour")
  tab.click("Strength 6")
  tab.resize(390, 844)
  tab.click("Show all")
  tab.click("Strength 2")
  wait(1s)
  expect scale(tab) == 1.0 and is_in_frame(tab, css(".room"))
}

test "a picture that's only been dragged stays there until the next choice, which is then fitted" {
  tab = open_on(Device { width: 360, height: 640 })
  pick_morning(tab, "Rush Hour")
  tab.finger_down(css("#stage"), 20.0, 100.0)
  tab.finger_move(css("#stage"), 300.0, 100.0)
  tab.finger_up()
  wait(1s)
  expect not is_in_frame(tab, css(".stop"))
  tab.click("Strength 6")
  expect_preview_in_frame(tab, Model(mornings.all[11]), Launch { strength: 6, branch: :express })
}

test "two quick presses don't zoom if either of them is on a control" {
  set_time_limit(120s)
  device = each(laptop, phone)
  tab = open_on(device)

  // These are just inside and just outside the chosen halt.
  halt = css(".marker.chosen")
  edge = Point { ..middle_of(tab, halt), x: tab.bounding_box(halt).x }
  before = scale(tab)
  for x in each([3.0, -3.0], [-3.0, 3.0]) { press_at(tab, device, edge + Point { x }) }
  wait(1s)
  expect scale(tab) == before
}

test "two quick presses anywhere else still zoom, even right after one on a control" {
  set_time_limit(120s)
  device = each(laptop, phone)
  tab = open_on(device)
  before = scale(tab)
  sky = Point { x: 20.0, y: tab.bounding_box(css("#stage")).y + 20.0 }
  for spot in [middle_of(tab, css(".marker.chosen")), sky, sky] { press_at(tab, device, spot) }
  wait(1s)
  expect scale(tab).is_near(2.0 * before, 0.001)
}

test "a pinch can begin on a halt" {
  tab = open_on(phone)
  halt = middle_of(tab, css(".marker.chosen"))
  tab.finger_down(css("main"), halt.x, halt.y)
  tab.finger_down(css("main"), halt.x, halt.y - 60.0, finger: 2)
  tab.finger_move(css("main"), halt.x, halt.y - 90.0, finger: 2)
  for finger in [2, 1] { tab.finger_up(finger: finger) }
  wait(1s)
  expect scale(tab).is_near(3.0, 0.01)
}

fn click_the_sky(tab: BrowserTab) {
  tab.point_at(frame, 1250.0, 200.0)
  tab.pointer_down()
  tab.pointer_up()
  wait(1s)
}

test "the arrows take a zoomed picture to each edge, and leave the selected entry alone" {
  set_time_limit(120s)
  tab = open_rush_hour()
  tab.resize(1366, 768)
  pencil(tab, "6E 1E 3S 6E 1E 8E 6E")
  select(tab, 3)
  tab.click("Zoom in")
  click_the_sky(tab)
  for _ in 0..20 { tab.press("right") }
  wait(1s)
  expect selected(tab) == ["3 Scenic 4 out, 3 in"] and tab.is_focused(frame)
  expect tab.bounding_box(css(".scene")).x.is_near(-1366.0, 1.0)
  tab.key_down("left")
  for _ in 0..40 {
    wait(50ms)
    tab.key_repeat("left")
  }

  tab.key_up("left")
  wait(1s)
  expect selected(tab) == ["3 Scenic 4 out, 3 in"] and tab.is_focused(frame)
  expect tab.bounding_box(css(".scene")).x.is_near(0.0, 1.0)
  for _ in 0..2 {
    expect listed(tab) == "6e 1e 3s 6e 1e 8e 6e"
    expect summary(tab) == "Plan: 16 of 16 at work after 7 launches."
    tab.reload()
  }
}

test "the arrows set the strength unless the picture is zoomed in and has the focus" {
  set_time_limit(120s)
  tab = open_game()
  tab.resize(1366, 768)
  tab.click("Zoom in")
  click_the_sky(tab)
  for _ in 0..12 { tab.press("right") }
  expect driver.chosen(tab) == "1E"
  tab.click("Show all")
  tab.press("right")
  expect driver.chosen(tab) == "2E"
  click_the_sky(tab)
  tab.press("right")
  expect driver.chosen(tab) == "3E"
  tab.click("Zoom in")
  tab.press("right")
  expect driver.chosen(tab) == "4E"

  // The other keys always reach the game.
  click_the_sky(tab)
  tab.press("7")
  expect driver.chosen(tab) == "7E"
}

test "a key that reaches the game gives the arrows back to it, with the picture still zoomed in" {
  set_time_limit(120s)
  tab = open_game()
  tab.resize(1366, 768)
  pencil(tab, "3E 1E")
  select(tab, 2)
  tab.click("Zoom in")
  click_the_sky(tab)
  for _ in 0..20 { tab.press("left") }
  expect listed(tab) == "3e 1e" and tab.is_focused(frame)
  tab.press("7")
  expect listed(tab) == "3e 7e" and tab.is_focused("Run plan")
  tab.press("left")
  wait(1s)
  expect listed(tab) == "3e 6e" and scale(tab).is_near(2.0, 0.001)
}

type Look = arrow | zoom_key | zoom_button | double_click | wheel | drag | drag_a_halt | pinch

// Each of these is done for long enough that it can run into an edge, or the limit of the zoom.
fn look(tab: BrowserTab, way: Look, edit dice: random.Rng) {
  box = tab.bounding_box(frame)
  (x, y) = (box.width * dice.float(), box.height * dice.float())
  match way {
    :arrow => {
      if scale(tab) == 1.0 { tab.press_in(frame, "+") }
      key = ["left", "right", "up", "down"][dice.below(4)]
      tab.focus(frame)
      tab.key_down(key)
      for _ in 0..32 { tab.key_repeat(key) }
      tab.key_up(key)
      expect tab.is_focused(frame)
    }
    :zoom_key => {
      key = ["+", "-", "0"][dice.below(3)]
      for _ in 0..3 { tab.press_in(frame, key) }
    }
    :zoom_button => {
      button = ["Zoom in", "Zoom out", "Show all"][dice.below(3)]
      for _ in 0..3 { tab.press_in(button, "space") }
    }
    :double_click => {
      tab.press_in(frame, "0")
      wait(1s)
      tab.point_at(frame, 5.0, 5.0)
      tab.double_click(frame)
    }
    :wheel => tab.scroll_by(frame, 9.0 * (x - box.width / 2.0), 9.0 * (y - box.height / 2.0))
    :drag | :drag_a_halt => {
      if way is :drag {
        tab.point_at(frame, 5.0, 5.0)
      } else {
        tab.press_in(frame, "0")
        wait(1s)
        tab.hover(css(".marker", text: "8"))
      }

      tab.pointer_down()
      tab.point_at(frame, x, y)
      tab.pointer_up()
    }
    :pinch => {
      tab.finger_down(frame, x, y / 2.0)
      tab.finger_down(frame, 5.0, 5.0, finger: 2)
      tab.finger_move(frame, box.width / 2.0, box.height / 2.0, finger: 2)
      for finger in [2, 1] { tab.finger_up(finger: finger) }
    }
  }

  wait(1s)
}

test "however the picture is moved or zoomed, the choice and the timetable stay as they were" {
  set_time_limit(300s)
  (width, height, seed) = each((1366, 768, 0), (360, 640, 1))
  var dice = random.new(seed), ways = List.filled(6, Look.arrow) + Look.all + Look.all
  dice.shuffle(edit ways)
  tab = open_rush_hour()
  tab.set_reduced_motion(true)
  tab.resize(width, height)
  pencil(tab, "6E 1E 3S")
  if each(false, true) { select(tab, 3) }
  before = (driver.chosen(tab), listed(tab), selected(tab))
  for way in ways {
    look(tab, way, edit dice)
    expect (way, (driver.chosen(tab), listed(tab), selected(tab))) == (way, before)
  }
}

test "a slow tap still works after a zoom, while the picture is following the train" {
  set_time_limit(120s)
  tab = open_game(has_touch: true)
  tab.resize(390, 800)
  for key in ["8", "l"] { tab.press(key) }
  for (button, expected) in [("Zoom in", 4.0), ("Zoom out", 2.0), ("Show all", 1.0)] {
    tab.finger_down(button, 15.0, 15.0)
    wait(300ms)
    tab.finger_up()
    wait(300ms)
    expect scale(tab).is_near(expected, 0.001)
  }
}
