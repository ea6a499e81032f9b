import test_tabs { css, wait }
import ./driver {
  aim, car_position, entries, forecast, halt_position, launch, listed, open_game, open_rush_hour,
  pencil, riders, score, summary,
}

with test_tabs

test "a weak launch is refused, and three others are pencilled in without counting" {
  tab = open_rush_hour()
  pencil(tab, "5E")
  expect forecast(tab)
    == "Can't pencil that in. Too weak: it would roll back. That hill needs strength 6 or more."
  expect listed(tab) == "" and summary(tab) == ""

  pencil(tab, "6E 1E 3S")
  expect entries(tab) == ["6 Express 1 out, 2 in", "1 Express 3 out, 2 in", "3 Scenic 4 out, 3 in"]
  expect listed(tab) == "6e 1e 3s" and summary(tab) == "Plan: 8 of 16 at work after 3 launches."
  expect score(tab) == ["0 of 16", "0", "7"]
  aim(tab, "6E")
  expect forecast(tab)
    == "Planning: At this stop, 2 riders step out, 3 workers board, 1 finds the car full."

  tab.reload()
  expect tab.texts(css("#mornings")) == ["12. Rush Hour"] and score(tab) == ["0 of 16", "0", "7"]
  expect listed(tab) == "6e 1e 3s" and summary(tab) == "Plan: 8 of 16 at work after 3 launches."
}

test "the picture is as if the plan had been ridden, but is marked as a plan" {
  tab = open_game()
  marks = css(".blueprint, .train.planned, .planning, [aria-label='The city, as planned']")
  expect tab.count(marks) == 0
  pencil(tab, "4E")
  expect tab.count(marks) == 4 and car_position(tab, 0) == halt_position(10)
  expect riders(tab) == ["Liftoff", "Sprout", "-", "-"] and tab.count(css(".desk.taken")) == 3
  pencil(tab, "3S")
  expect tab.texts(css("button.weak")) == ["4"] and tab.texts(css(".marker.weak")) == ["4"]
  for _ in 0..2 { tab.click("Undo") }
  expect tab.count(marks) == 0 and car_position(tab, 0) == halt_position(6)
}

test "a plan that delivers everybody takes no more, and earns nothing" {
  tab = open_game()
  pencil(tab, "3E 1E 7S")
  expect forecast(tab) == "Planning: This plan gets everybody to work."
  tab.press("p")
  expect forecast(tab) == "Can't pencil that in. This plan gets everybody to work."
  wait(5s)
  expect listed(tab) == "3e 1e 7s" and summary(tab) == "Plan: 5 of 5 at work after 3 launches."
  expect score(tab) == ["0 of 5", "0", "2"] and tab.count(css("dialog, .ghost")) == 0
  tab.click(css("#mornings"))
  expect tab.count(css(".earned")) == 0
}

test "a finished morning takes no more either" {
  tab = open_game()
  launch(tab, "4E 7S")
  tab.press("escape")
  expect forecast(tab) == "Everybody is at work."
  tab.press("p")
  expect forecast(tab) == "Can't pencil that in. Everybody is at work." and listed(tab) == "4E 7S"
}

test "nothing can be pencilled in during a ride" {
  tab = open_game()
  for key in ["4", "l"] { tab.press(key) }
  wait(each(500ms, 1600ms))
  tab.press("p")
  wait(5s)
  expect listed(tab) == "4E"
}

test "Undo removes the last entry, pencilled or made, and puts it back on the controls" {
  tab = open_game()
  launch(tab, "3E")
  pencil(tab, "1E 7S")
  for (left, strength) in [("3E 1e", 7), ("3E", 1), ("", 3)] {
    tab.click("Undo")
    expect listed(tab) == left and tab.attribute("Strength {strength}", "aria-pressed") == "true"
  }
}

test "Undo brings back a plan that Restart dropped, unless another launch has been pencilled in" {
  tab = open_rush_hour()
  pencil(tab, "6E 1E")
  tab.click("Restart")
  pencil(tab, "5E")
  expect listed(tab) == ""
  tab.click("Undo")
  expect listed(tab) == "6e 1e"
  tab.click("Restart")
  pencil(tab, "2E")
  tab.click("Undo")
  expect listed(tab) == "" and tab.is_disabled("Undo")
}
