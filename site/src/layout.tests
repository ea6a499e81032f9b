// How the page's parts share the window.
import test_tabs { BoundingBox, BrowserTab, css, wait }
import ./driver { Device, is_inside, open_game, open_on, open_rush_hour, pick_morning }
import ./mornings

with test_tabs

// The window already has this size.
fn expect_fit_in(tab: BrowserTab, width: Int, height: Int) {
  window = BoundingBox { x: 0.0, y: 0.0, width: F64(width), height: F64(height) }

  // Only the timetable's entries can scroll, if all of the rest is in the window.
  expect not tab.overflows_horizontally(css("html"))
  for box in tab.bounding_boxes(css("html, #stage button, main :not(#stage *, .entries *)")) {
    expect is_inside(box, window)
  }

  parts = tab.bounding_boxes(
    css(
      "button:not(.entry), .tip, .score div, .forecast span:last-child, .timetable > :not(button)"
    )
  )
  for i, part in parts {
    expect (window, parts[..i].count(other => other.overlaps(part))) == (window, 0)
  }

  // The entry that's selected, or else the last, is scrolled into view.
  if tab.count(css(".entry")) > 0 {
    current = tab.bounding_boxes(css(".entry[aria-pressed='true'], li:last-child > .entry"))[0]
    expect (window, is_inside(current, tab.bounding_box(css(".entries")))) == (window, true)
  }

  // The fit isn't won by squeezing the picture or the buttons.
  expect tab.bounding_box(css("#stage")).height >= 0.3 * window.height
  for button in tab.bounding_boxes(css("button")) {
    expect (window, min(button.width, button.height) >= 24.0) == (window, true)
  }
}

// These are phones, with and without a browser's bars, and each side of the styles' breakpoints.
const windows: List<(Int, Int)> = [
  (320, 454), (320, 481), (320, 568), (360, 640), (360, 781), (390, 800), (601, 481), (780, 481),
  (781, 481), (480, 320), (568, 270), (568, 320), (667, 375), (780, 360), (781, 360), (844, 390),
  (800, 1100), (1280, 720), (320, 601), (360, 861), (1101, 600),
]

fn expect_fit(tab: BrowserTab) {
  for (width, height) in windows {
    tab.resize(width, height)
    expect_fit_in(tab, width, height)
  }
}

test "the first screen fits the window that it opens in, and so does Rush Hour's" {
  set_time_limit(120s)
  (width, height) = each((320, 568), (568, 320), (360, 640), (667, 375), (800, 1100), (1280, 720))
  tab = open_on(Device { width, height })
  expect_fit_in(tab, width, height)
  pick_morning(tab, "Rush Hour")
  expect_fit_in(tab, width, height)
}

test "in a tall, narrow window, the controls keep their headings, and still fit" {
  set_time_limit(120s)
  tab = open_game(has_touch: each(false, true))
  for height in [861, 1024] {
    tab.resize(320, height)
    expect tab.texts(css(".console h2")).size == 2
    expect_fit_in(tab, 320, height)
  }
}

test "at any size, a long forecast is clear of the picture and of every control and heading" {
  set_time_limit(120s)
  tab = open_rush_hour()
  tab.click("Hint")
  for height in [360, 570, 900, 1100] {
    for width in 320..=1280 by 40 {
      tab.resize(width, height)
      neighbors = tab.bounding_boxes(css("#stage, button, h2"))
      for words in tab.bounding_boxes(css(".forecast span")) {
        expect not neighbors.any(box => box.overlaps(words))
      }
    }
  }
}

test "in every morning, the picture, a long forecast, the score and every control fit together" {
  set_time_limit(300s)
  number = each(0..mornings.all.size)

  // A touch screen has larger text and buttons.
  tab = open_game(has_touch: true)
  pick_morning(tab, mornings.all[number].title)
  tab.click("Hint")
  expect_fit(tab)
}

test "they also fit with a weak launch chosen, and with the widest score" {
  set_time_limit(120s)
  tab = open_game(has_touch: each(false, true))
  tab.set_reduced_motion(true)
  pick_morning(tab, "Rush Hour")
  tab.click("Strength 5")
  expect_fit(tab)
  driver.launch(tab, "6S 1S 3S 6S 1S 8S")
  expect driver.score(tab)[0].size == "10 of 16".size
  expect_fit(tab)
}

test "they also fit with a launch lined up, behind the longest thing that's said of a ride" {
  set_time_limit(120s)
  tab = open_game(has_touch: each(false, true))
  driver.launch(tab, "7E")
  driver.aim(tab, "4S")
  tab.click("Try anyway")
  wait(500ms)
  for key in ["8", "b", "l"] { tab.press(key) }
  expect_fit(tab)
  expect driver.forecast(tab) == "Up, up… and back again. That one doesn't count. Next: 8 Express."
}

test "they also fit with a long plan, whichever entry is selected and whatever is said about it" {
  set_time_limit(300s)

  // First Day has the longest tip, and Rush Hour the longest forecasts.
  (title, plan, number, keys) = each(
    (Text("First Day"), Text("8E 8E 8E 8E 8E 8E 8E 8E 8E 8E 8E 8E"), 1, Text("h")),
    (Text("Rush Hour"), Text("6E 1E 3S 6E 1E 8E 8E 8E 8E 8E 8E 8E"), 4, Text("h")),
    (Text("First Day"), Text("8E 8E 8E 8E 8E 8E 8E 8E 8E 8E 8E 7S 3S"), 13, Text("p 4 p")),
  )
  tab = open_game(has_touch: true)
  tab.set_reduced_motion(true)
  pick_morning(tab, title)
  driver.pencil(tab, plan)
  driver.select(tab, number)
  for key in keys.words() { tab.press(key) }
  expect_fit(tab)
}

test "on the smallest phone, either way up, a plan shows with its controls and the whole stop" {
  set_time_limit(120s)
  (width, height) = each((320, 568), (568, 320))
  tab = open_rush_hour()
  driver.pencil(tab, "6E 1E 3S")
  tab.resize(width, height)
  tab.reload()
  driver.aim(tab, "6E")
  window = BoundingBox { x: 0.0, y: 0.0, width: F64(width), height: F64(height) }
  for target in [css(".timetable"), css(".summary"), css("#stage"), "Pencil", "Run plan"] {
    expect is_inside(tab.bounding_box(target), window)
  }

  for (parts, count, frame) in [(".entry", 3, ".entries"), (".ghost-car, .stop", 14, "#stage")] {
    boxes = tab.bounding_boxes(css(parts))
    expect boxes.count(box => is_inside(box, tab.bounding_box(css(frame)))) == count
  }
}
