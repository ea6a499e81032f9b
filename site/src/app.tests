import test_tabs { css, open_tab, wait }
import ./driver {
  car_position, forecast, halt_position, launch, open_game, open_rush_hour, pick_morning, riders,
  score,
}

with test_tabs

test "README.md's example finishes First Day at par" {
  tab = open_game()
  tab.click("Strength 4")
  expect forecast(tab) == "At this stop, 3 riders step out, 2 workers board."
  tab.click("Launch")
  wait(5s)
  expect score(tab)[0] == "3 of 5"
  for button in ["Strength 7", "Scenic"] { tab.click(button) }
  expect forecast(tab) == "At this stop, 2 riders step out."
  tab.click("Launch")
  wait(5s)
  expect tab.is_visible("A perfect commute!") and tab.count(css(".result .earned")) == 3
}

test "a hill's sign says what strength it needs" {
  tab = open_game()
  expect tab.texts(css(".hill text")) == ["5+"]
}

test "one stop lets three riders out and two workers in" {
  tab = open_game()
  expect score(tab) == ["0 of 5", "0", "2"]
  expect riders(tab) == ["Smitten", "-", "Ahoy", "Volt"]
  expect tab.attribute(css("[data-office='9'] .person"), "data-company") == "Sprout"
  expect tab.count(css(".waiting")) == 2 and tab.count(css(".desk.taken")) == 0

  launch(tab, "4E")
  expect score(tab) == ["3 of 5", "1", "2"]
  expect riders(tab) == ["Liftoff", "Sprout", "-", "-"]
  expect tab.count(css(".waiting")) == 0 and tab.count(css(".desk.taken")) == 3
  expect tab.count(css(".tick")) == 3
  expect tab.texts(css(".workplace.full text")) == ["Volt", "Ahoy", "Smitten"]
}

test "each car is drawn at its own halt, on the branch that was chosen" {
  tab = open_game()
  launch(tab, "8S")
  tab.click("Express")
  for car, office in [18, 13, 12, 11] { expect car_position(tab, car) == halt_position(office) }
}

test "a ride plays out with the sound on, and sound that's turned off stays off" {
  tab = open_tab("/")
  launch(tab, "4E")
  expect score(tab) == ["3 of 5", "1", "2"] and tab.count(css(".ghost")) == 1
  expect tab.attribute("Sound", "aria-pressed") == "true"
  tab.click("Sound")
  tab.reload()
  expect tab.attribute("Sound", "aria-pressed") == "false"
}

test "every path in the picture is made of commands and numbers" {
  tab = open_game()
  expect tab.count(css(".cloud[d^='M']")) == 6
  expect tab.count(css("path[d*='('], path[d*='NaN']")) == 0
}

test "of two who wait together, the one on the right boards and the other moves up" {
  tab = open_game()
  pick_morning(tab, "In the Loop")
  on_the_right = css("[data-office='11'] .waiting[transform='translate(24 5)'] .person")
  expect tab.attribute(on_the_right, "data-company") == "Sprout"
  tab.click("Strength 7")
  expect forecast(tab) == "At this stop, 2 workers board, 2 find their cars full."
  launch(tab, "7E")
  expect riders(tab) == ["Sprout", "Smitten", "Volt", "-", "-"]
  expect tab.attribute(on_the_right, "data-company") == "Liftoff"
}

test "the last morning can be played to its end" {
  set_time_limit(120s)
  tab = open_rush_hour()
  expect tab.texts(css(".junction small")) == ["3 offices", "7 offices"]
  launch(tab, "6E")
  expect tab.count(css("[data-office='10'] .desk")) == 3
  expect tab.count(css(".desk.taken")) == 1 and tab.count(css(".tick")) == 0
  launch(tab, "1S 3S 6S 1S 8S 6E")
  expect score(tab) == ["16 of 16", "7", "7"]
  tab.click("See all mornings")
  expect tab.texts(css(".morning small")).last() == "Par 7, your best 7"
}

test "clicking about at random breaks nothing" {
  set_time_limit(120s)
  open_game().run_random_steps(60)
}
