import test_tabs { BrowserTab, becomes_true, css, wait }
import ./driver {
  aim, car_position, forecast, halt_position, launch, listed, open_game, open_rush_hour, pencil,
  pick_morning, score,
}
import ./lines

with test_tabs

// At these times, Rush Hour's 6 Express is rolling, and then its doors are open.
const rolling = 1s
const doors_open = 2s

fn press_launch(tab: BrowserTab, word: Str) {
  aim(tab, word)
  tab.click("Launch")
}

fn next(tab: BrowserTab) -> Text { tab.texts(css(".forecast .next")).join("") }

// Launches 6 Express in Rush Hour, and lines up 1 Express after `time`.
fn line_up_second(time: Duration) -> BrowserTab {
  tab = open_rush_hour()
  press_launch(tab, "6E")
  wait(time)
  press_launch(tab, "1E")
  expect next(tab) == "Next: 1 Express."
  tab
}

test "a launch that's lined up sets off by itself, with or without motion" {
  set_time_limit(120s)
  tab = open_game()
  is_still = each(false, true)
  if is_still { tab.set_reduced_motion(true) }
  press_launch(tab, "4E")
  wait(if is_still { 800ms } else { 1s })
  expect tab.attribute("Launch", "aria-disabled") == "false"
  for key in ["7", "b", each("l", "space", "enter")] { tab.press(key) }
  if is_still {
    expect forecast(tab) == "All doors open. Next: 7 Scenic." and listed(tab) == "4E"
  } else {
    expect forecast(tab) == "Hold on to your briefcases! Next: 7 Scenic."
    expect score(tab) == ["0 of 5", "0", "2"] and listed(tab) == ""
  }

  wait(10s)
  expect score(tab) == ["5 of 5", "2", "2"] and tab.count(css(".result .earned")) == 3
}

test "pressing Launch again replaces what's lined up, and choosing doesn't" {
  tab = open_rush_hour()
  press_launch(tab, "6E")
  wait(rolling)
  press_launch(tab, "2E")
  expect next(tab) == "Next: 2 Express."
  press_launch(tab, "1E")
  expect next(tab) == "Next: 1 Express."
  aim(tab, "8E")
  expect next(tab) == "Next: 1 Express."
  wait(10s)
  expect score(tab) == ["4 of 16", "2", "7"] and listed(tab) == "6E 1E"
  expect tab.texts(css(".strengths [aria-pressed='true']")) == ["8"]
  expect tab.attribute("Express", "aria-pressed") == "true"
  expect forecast(tab) == "At this stop, 1 worker boards."
}

test "it sets off just as the doors close, and counts only as it stops" {
  tab = line_up_second(rolling)
  expect becomes_true(1s, () => tab.count(css(".train.open")) == 1)
  expect car_position(tab, 0) == halt_position(14, line: lines.crosstown)
  wait(1200ms)
  expect forecast(tab) == "All doors open. Next: 1 Express."
  wait(200ms)
  expect forecast(tab) == "Hold on to your briefcases!"
  expect score(tab) == ["1 of 16", "1", "7"] and listed(tab) == "6E"
}

test "Undo drops what's lined up, and does nothing else" {
  tab = line_up_second(each(rolling, doors_open))
  tab.click("Strength 8")
  if each(false, true) { tab.click("Undo") } else { tab.press("z") }
  expect next(tab) == ""
  wait(10s)
  expect score(tab) == ["1 of 16", "1", "7"] and listed(tab) == "6E"
  expect tab.attribute("Strength 8", "aria-pressed") == "true"
}

test "Restart and another morning drop it, so it doesn't follow a later launch either" {
  tab = line_up_second(each(rolling, doors_open))
  is_restart = each(true, false)
  if is_restart { tab.press("r") } else { pick_morning(tab, "First Day") }
  wait(10s)
  expect score(tab)[..2] == [if is_restart { "0 of 16" } else { "0 of 5" }, "0"]
  press_launch(tab, "8E")
  wait(10s)
  expect listed(tab) == "8E"
}

test "picking the morning that's under way keeps it" {
  tab = line_up_second(rolling)
  pick_morning(tab, "Rush Hour")
  wait(10s)
  expect listed(tab) == "6E 1E"
}

test "a reload drops it" {
  tab = line_up_second(doors_open)
  tab.reload()
  for _ in 0..2 {
    expect score(tab) == ["1 of 16", "1", "7"] and listed(tab) == "6E" and next(tab) == ""
    wait(10s)
  }
}

test "the end of the morning drops it, and nothing can be lined up at the last stop" {
  tab = open_game()
  launch(tab, "4E")
  press_launch(tab, "7S")
  wait(1s)
  press_launch(tab, "8E")
  expect next(tab) == "Next: 8 Express."
  wait(1500ms)
  tab.press("l")
  expect forecast(tab) == "All doors open." and tab.attribute("Launch", "aria-disabled") == "true"
  wait(10s)
  expect score(tab) == ["5 of 5", "2", "2"] and tab.count(css(".result .earned")) == 3
  tab.click("Next morning")
  wait(10s)
  expect tab.is_visible("2. Musical Chairs") and score(tab) == ["0 of 5", "0", "3"]
}

test "a double click lines up nothing" {
  set_time_limit(120s)
  tab = open_rush_hour()
  if each(false, true) { tab.set_reduced_motion(true) }
  aim(tab, "6E")
  tab.double_click("Launch")
  expect next(tab) == ""
  wait(10s)
  expect score(tab) == ["1 of 16", "1", "7"]
}

test "a press is ignored for 0.4 seconds after the train sets off, even by itself" {
  tab = open_game()
  tab.click("Launch")
  for _ in 0..2 {
    wait(340ms)
    tab.press("l")
    expect next(tab) == ""
    wait(70ms)
    tab.press("l")
    expect next(tab) == "Next: 1 Express."
    expect becomes_true(3s, () => next(tab) == "")
  }

  wait(10s)
  expect listed(tab) == "1E 1E 1E"
}

test "a ride that's called off can be launched again at once" {
  tab = open_game()
  for key in ["4", "l", "z", "l"] { tab.press(key) }
  wait(10s)
  expect listed(tab) == "4E"
}

test "nothing is lined up during a run of the plan" {
  tab = open_rush_hour()
  pencil(tab, "6E 1E")
  tab.click("Run plan")

  // At the third time, the run's last doors are open.
  wait(each(rolling, doors_open, 4600ms))
  for key in ["8", "l"] { tab.press(key) }
  expect next(tab) == "" and tab.attribute("Run plan", "aria-disabled") == "true"
  wait(10s)
  expect score(tab) == ["4 of 16", "2", "7"]
}

const too_weak = "Too weak: it would roll back. That hill needs strength 5 or more."
const rolling_back = "Up, up… and back again. That one doesn't count."

test "a launch that's too weak from the coming stop is marked, and then waits to be tried anyway" {
  tab = open_game()
  press_launch(tab, "7E")

  // The train is rolling at the first time, and its doors are open at the second.
  wait(each(1s, 2200ms))
  aim(tab, "5S")
  tab.click("Launch")
  expect tab.texts(css("button.weak")) == ["4"] and tab.count(css(".next.rolls-back")) == 0
  for key in ["4", "l"] { tab.press(key) }
  expect tab.texts(css("#launch")) == ["Launch"]
  for key in ["8", "b"] { tab.press(key) }
  expect tab.texts(css(".next.rolls-back")) == ["Next: 4 Scenic."]
  expect becomes_true(3s, () => next(tab) == "")
  for _ in 0..2 {
    expect forecast(tab) == too_weak and tab.count(css(".rolling-back .ghost")) == 1
    expect driver.chosen(tab) == "4S" and score(tab) == ["0 of 5", "1", "2"]
    expect car_position(tab, 0) == halt_position(13)
    wait(1s)
  }

  tab.click("Try anyway")
  expect forecast(tab) == rolling_back
  wait(3s)
  expect forecast(tab) == too_weak and score(tab) == ["0 of 5", "1", "2"]
  expect listed(tab) == "7E" and car_position(tab, 0) == halt_position(13)
}

test "a weak launch that's lined up can be replaced in time, and is otherwise only previewed" {
  set_time_limit(120s)
  (is_still, is_replaced) = each((false, true), (false, false), (true, false))
  tab = open_rush_hour()
  if is_still { tab.set_reduced_motion(true) }
  launch(tab, "6E")
  press_launch(tab, "6S")
  wait(if is_still { 800ms } else { 1s })
  presses = if is_replaced { "3 l 5 l" } else { "3 l" }
  for key in presses.words() { tab.press(key) }
  expect becomes_true(3s, () => next(tab) == "")
  if is_replaced {
    wait(5s)
    expect score(tab) == ["1 of 16", "3", "7"] and listed(tab) == "6E 6S 5S"
  } else {
    outline = driver.ghost_position(tab, 0)
    wait(1s)
    expect (driver.ghost_position(tab, 0) == outline) == is_still
    expect driver.chosen(tab) == "3S" and forecast(tab) == too_weak
    expect score(tab) == ["1 of 16", "2", "7"] and tab.count(css(".rolling-back")) == 1
  }
}

type Press = double_click | held_pointer | held_space | held_enter | held_l

test "a press that began while the train was busy doesn't try a weak launch, but the next does" {
  tab = open_game()
  press_launch(tab, "7E")
  expect becomes_true(3s, () => forecast(tab) == "All doors open.")
  wait(300ms)
  for key in ["4", "b"] { tab.press(key) }
  way = Press.all[each(0..Press.all.size)]
  key = if way is :held_space { "space" } else if way is :held_enter { "enter" } else { "l" }
  tab.hover(css("#launch"))
  match way {
    :double_click => tab.click(css("#launch"))
    :held_pointer => tab.pointer_down()
    else => tab.key_down(key)
  }

  wait(if way is :double_click { 300ms } else { 1s })
  expect forecast(tab) == too_weak
  match way {
    :double_click => tab.click(css("#launch"))
    :held_pointer => tab.pointer_up()
    else => {
      tab.key_repeat(key)
      tab.key_up(key)
    }
  }

  expect forecast(tab) == too_weak
  wait(200ms)
  if way is :double_click | :held_pointer { tab.click("Try anyway") } else { tab.press(key) }
  expect forecast(tab) == rolling_back
}

test "a launch can be lined up behind one that's rolling back, and sets off from the same stop" {
  tab = open_game()
  launch(tab, "7E")
  aim(tab, "4S")
  tab.click("Try anyway")
  wait(1s)
  expect tab.texts(css("button.weak")) == ["4"]
  press_launch(tab, "1E")
  expect forecast(tab) == "Up, up… and back again. That one doesn't count. Next: 1 Express."
  wait(10s)
  expect listed(tab) == "7E 1E" and car_position(tab, 0) == halt_position(14)
}

test "a weak launch that Undo has dropped doesn't come back to the controls" {
  tab = open_game()
  press_launch(tab, "7E")
  wait(1s)
  for key in ["4", "b", "l", "8"] { tab.press(key) }
  expect next(tab) == "Next: 4 Scenic."
  tab.press("z")
  expect next(tab) == ""
  wait(5s)
  expect score(tab) == ["0 of 5", "1", "2"] and driver.chosen(tab) == "8S"
  expect tab.texts(css("#launch")) == ["Launch"]
  expect forecast(tab) == "At this stop, nobody gets on or off."
}

test "a weak launch that's lined up behind itself waits too, and can't be pencilled in" {
  tab = open_game()
  launch(tab, "7E")
  aim(tab, "4S")
  tab.click("Try anyway")
  wait(1s)
  tab.press("l")
  expect forecast(tab) == "{rolling_back} Next: 4 Scenic."
  expect tab.count(css(".next.rolls-back")) == 1 and tab.texts(css("#launch")) == ["Launch"]
  wait(2s)
  expect car_position(tab, 0) == halt_position(13) and tab.texts(css("#launch")) == ["Try anyway"]
  tab.press("p")
  expect forecast(tab) == "Can't pencil that in. {too_weak}" and listed(tab) == "7E"
}
