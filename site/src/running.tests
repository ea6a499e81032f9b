import test_tabs { BrowserTab, becomes_true, css, wait }
import ./driver {
  car_position, entries, halt_position, listed, open_game, open_rush_hour, pencil, pick_morning,
  score, select, selected, summary,
}
import ./lines

with test_tabs

// At these times, the second ride is rolling, and then its doors are open.
const rolling = 3600ms
const doors_open = 4600ms

fn run_three(time: Duration) -> BrowserTab {
  tab = open_rush_hour()
  pencil(tab, "6E 1E 3S")
  tab.click("Run plan")
  wait(time)
  tab
}

test "a run opens the doors at each entry, which counts as it stops" {
  set_time_limit(120s)
  tab = run_three(100ms)
  for turn, (office, out, boarding, at_work) in [(14, 1, 2, 1), (15, 3, 2, 4), (21, 4, 3, 8)] {
    expect score(tab)[1] == "{turn}" and tab.count(css(".blueprint, .planned, .ghost")) == 0
    expect becomes_true(3s, () => tab.count(css(".train.open")) == 1)
    expect car_position(tab, 0) == halt_position(office, line: lines.crosstown)
    expect (tab.count(css(".leaving")), tab.count(css(".boarding"))) == (out, boarding)
    expect score(tab) == ["{at_work} of 16", "{turn + 1}", "7"]
    expect tab.texts(css(".entry[aria-current='step']")) == [entries(tab)[turn]]
    expect becomes_true(2s, () => tab.count(css(".train.open")) == 0)
  }

  expect listed(tab) == "6E 1E 3S" and summary(tab) == "" and tab.is_visible("Launch")
}

test "leftover entries go when the morning ends, and its launches can go back into pencil" {
  set_time_limit(120s)
  tab = open_game()
  pencil(tab, "4E 7E 8E")
  select(tab, 2)
  tab.click("Scenic")
  expect tab.texts(css(".unreached")) == ["8 Express not reached"]
  for key in ["7", each("l", "space")] { tab.press(key) }
  wait(10s)
  expect score(tab) == ["5 of 5", "2", "2"] and tab.count(css(".result .earned")) == 3
  expect listed(tab) == "4E 7S"
  tab.press("escape")
  select(tab, 1)
  expect score(tab) == ["0 of 5", "0", "2"] and listed(tab) == "4e 7s"
  tab.reload()
  expect listed(tab) == "4e 7s"
  tab.click(css("#mornings"))
  expect tab.count(css(".morning:first-child .earned")) == 3
}

test "Undo calls off a run's ride, and brings back both parts after a Restart" {
  set_time_limit(120s)
  tab = run_three(rolling)
  expect tab.count(css(".cheering")) > 0 and tab.count(css(".train.open")) == 0
  tab.press("z")
  wait(10s)
  expect score(tab) == ["1 of 16", "1", "7"] and listed(tab) == "6E 1e 3s"
  expect car_position(tab, 0) == halt_position(14, line: lines.crosstown)
  expect selected(tab) == ["1 Express 3 out, 2 in"]
  tab.press("r")
  expect listed(tab) == ""
  tab.press("z")
  expect listed(tab) == "6E 1e 3s"
  tab.press("r")
  pencil(tab, "2E")
  tab.press("z")
  expect listed(tab) == "" and tab.is_disabled("Undo")
}

test "while a run's doors are open, Undo ends it and takes nothing back" {
  set_time_limit(120s)
  (time, left) = each((doors_open, Text("6E 1E 3s")), (7200ms, Text("6E 1E 3S")))
  tab = run_three(time)
  expect tab.count(css(".train.open")) == 1
  tab.press("z")
  wait(10s)
  expect listed(tab) == left
}

test "nothing edits the timetable during a run, and picking the same morning doesn't end it" {
  set_time_limit(120s)
  tab = run_three(each(rolling, doors_open))
  for turn in [0, 2] { tab.press_in(css("#entry-{turn} .entry"), "enter") }
  for key in ["8", "b", "p", "delete", "h", "l"] { tab.press(key) }
  pick_morning(tab, "Rush Hour")
  wait(10s)
  expect listed(tab) == "6E 1E 3S" and score(tab) == ["8 of 16", "3", "7"]
}

test "Restart, another morning and a reload each end a run, and lose none of its entries" {
  set_time_limit(120s)
  (time, left) = each((rolling, Text("6E 1e 3s")), (doors_open, Text("6E 1E 3s")))
  tab = run_three(time)
  match each("Restart", "First Day", "reload") {
    "reload" => tab.reload()
    "Restart" => {
      tab.click("Restart")
      wait(10s)
      expect listed(tab) == ""
      tab.click("Undo")
    }
    other => {
      pick_morning(tab, other)
      wait(10s)
      expect listed(tab) == "" and score(tab) == ["0 of 5", "0", "2"]
      pick_morning(tab, "Rush Hour")
    }
  }

  wait(10s)
  expect listed(tab) == left
}

test "during a run, strengths are marked weak from the stop where the ride under way ends" {
  tab = open_rush_hour()
  pencil(tab, "6E 6S")
  tab.click("Run plan")
  wait(1s)
  expect score(tab)[1] == "0" and tab.count(css("button.weak")) == 0
  wait(3s)
  expect score(tab)[1] == "1" and tab.texts(css("button.weak")) == ["3", "4"]
}
