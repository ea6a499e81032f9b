// Undo and Restart.
import test_tabs { BrowserTab, css, wait }
import ./driver {
  car_position, halt_position, launch, open_game, open_rush_hour, pick_morning, riders, score,
}

with test_tabs

test "undo during a ride takes back that ride alone" {
  tab = open_game()
  launch(tab, "4E")
  tab.click("Launch")

  // The train is rolling at the first time, and its doors are open at the second.
  wait(each(500ms, 1600ms))
  tab.click("Undo")
  wait(5s)
  expect score(tab) == ["3 of 5", "1", "2"] and car_position(tab, 0) == halt_position(10)
  tab.click("Undo")
  expect riders(tab) == ["Smitten", "-", "Ahoy", "Volt"] and tab.is_disabled("Undo")
}

test "a ride that's cut off by a restart never arrives" {
  tab = open_game()
  launch(tab, "4E")
  tab.click("Launch")
  wait(500ms)
  tab.click("Restart")
  wait(5s)
  expect score(tab) == ["0 of 5", "0", "2"] and car_position(tab, 0) == halt_position(6)
}

fn half_play_rush_hour() -> BrowserTab {
  tab = open_rush_hour()
  launch(tab, "6E 1E 3S")
  expect score(tab) == ["8 of 16", "3", "7"]
  tab
}

// Where the cars are, who's in each, and how many wait at each office.
fn whereabouts(tab: BrowserTab) -> (List<Text?>, List<Text>, List<Int>) {
  queues = List.filled_by(27, office => tab.count(css(".room[data-office='{office}'] .waiting")))
  (List.filled_by(7, car => car_position(tab, car)), riders(tab), queues)
}

test "Undo takes back two presses of Restart, and the browser keeps the launches again" {
  set_time_limit(120s)
  tab = half_play_rush_hour()
  before = whereabouts(tab)
  for _ in 0..2 { tab.press("r") }
  expect score(tab) == ["0 of 16", "0", "7"]
  expect tab.is_enabled("Undo") and tab.is_disabled("Restart")
  tab.press("z")
  expect score(tab) == ["8 of 16", "3", "7"] and whereabouts(tab) == before
  tab.reload()
  expect score(tab) == ["8 of 16", "3", "7"] and whereabouts(tab) == before
  tab.press("z")
  expect score(tab) == ["4 of 16", "2", "7"]
}

test "a Restart can still be undone after a launch that rolls back, and a hint" {
  set_time_limit(120s)
  tab = half_play_rush_hour()
  tab.click("Restart")
  launch(tab, "5E")
  tab.click("Hint")
  tab.click("Undo")
  expect score(tab) == ["8 of 16", "3", "7"] and tab.count(css(".hint")) == 0
}

test "a Restart can still be undone after a launch that's called off" {
  set_time_limit(120s)
  tab = half_play_rush_hour()

  // The first of these cuts off a fourth ride, which never counted.
  for button in ["Restart", each("Undo", "Restart")] {
    tab.click(css("#launch"))
    wait(300ms)
    tab.click(button)
    wait(5s)
    expect score(tab) == ["0 of 16", "0", "7"]
  }

  tab.click("Undo")
  expect score(tab) == ["8 of 16", "3", "7"]
}

test "a Restart can't be undone once a new launch has counted" {
  set_time_limit(120s)
  tab = half_play_rush_hour()
  tab.click("Restart")
  launch(tab, "2E")
  tab.click("Undo")
  expect score(tab) == ["0 of 16", "0", "7"] and tab.is_disabled("Undo")
}

test "a Restart can't be undone once a morning has been picked, or the page reloaded" {
  set_time_limit(120s)
  tab = half_play_rush_hour()
  tab.click("Restart")
  match each("First Day", "Rush Hour", "reload") {
    "reload" => tab.reload()
    title => pick_morning(tab, title)
  }

  expect tab.is_disabled("Undo")
  tab.press("z")
  expect score(tab)[1] == "0"
  pick_morning(tab, "Rush Hour")
  expect score(tab) == ["0 of 16", "0", "7"] and tab.is_disabled("Undo")
}

test "restarting a finished morning leaves nothing to undo, and keeps its stars" {
  set_time_limit(120s)
  tab = open_game()
  launch(tab, "4E 7S")
  tab.press("escape")
  tab.click("Restart")
  expect score(tab) == ["0 of 5", "0", "2"] and tab.is_disabled("Undo")
  tab.click(css("#mornings"))
  expect tab.count(css(".morning:first-child .earned")) == 3
}

test "Undo at the last open doors takes the launch back and shows no result, but the best stays" {
  tab = open_game()
  launch(tab, "4E")
  for key in ["7", "b", "l"] { tab.press(key) }
  wait(2500ms)
  expect tab.count(css(".train.open")) == 1 and score(tab) == ["5 of 5", "2", "2"]
  expect tab.count(css(".cheer")) == 0
  tab.press("z")
  wait(5s)
  expect score(tab) == ["3 of 5", "1", "2"] and driver.chosen(tab) == "7S"
  expect tab.count(css("dialog")) == 0
  expect driver.picker_note(tab, "First Day") == "Par 2, your best 2"
}
