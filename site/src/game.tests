import test_tabs { css, wait }
import ./driver { car_position, halt_position, open_game, open_rush_hour, riders, score }

with test_tabs

test "the doors stay shut until the train stops, and then people cross together" {
  tab = open_game()
  tab.click("Strength 4")
  tab.click("Launch")
  wait(700ms)
  expect tab.count(css(".train.open")) == 0 and score(tab) == ["0 of 5", "0", "2"]
  expect car_position(tab, 0) != halt_position(6) and car_position(tab, 0) != halt_position(10)
  wait(1s)
  expect tab.count(css(".train.open")) == 1 and car_position(tab, 0) == halt_position(10)
  expect tab.count(css(".leaving")) == 3 and tab.count(css(".boarding")) == 2
  expect tab.texts(css(".cheer")) == ["5 at once!"]
}

test "a double click launches once, and the controls can't redirect a moving train" {
  tab = open_game()
  tab.click("Strength 8")
  tab.double_click("Launch")
  wait(300ms)
  tab.click("Scenic")
  tab.click("Strength 2")
  wait(10s)
  expect score(tab) == ["0 of 5", "1", "2"] and car_position(tab, 0) == halt_position(14)
}

test "a weak launch that's tried anyway comes back, and isn't counted" {
  tab = open_game()
  driver.launch(tab, "7E 4S")
  expect score(tab) == ["0 of 5", "1", "2"] and car_position(tab, 0) == halt_position(13)
  tab.click("Undo")
  expect car_position(tab, 0) == halt_position(6)
}

test "undo during a ride takes back that ride alone" {
  tab = open_game()
  driver.launch(tab, "4E")
  tab.click("Launch")

  // The train is rolling at the first time, and its doors are open at the second.
  wait(each(500ms, 1600ms))
  tab.click("Undo")
  wait(5s)
  expect score(tab) == ["3 of 5", "1", "2"] and car_position(tab, 0) == halt_position(10)
  tab.click("Undo")
  expect riders(tab) == ["Smitten", "-", "Ahoy", "Volt"] and tab.is_disabled("Undo")
}

test "a ride that's cut off by a restart never arrives" {
  tab = open_game()
  driver.launch(tab, "4E")
  tab.click("Launch")
  wait(500ms)
  tab.click("Restart")
  wait(5s)
  expect score(tab) == ["0 of 5", "0", "2"] and car_position(tab, 0) == halt_position(6)
}

test "with reduced motion, the train arrives without travelling" {
  tab = open_game()
  tab.set_reduced_motion(true)
  tab.click("Launch")
  wait(50ms)
  expect car_position(tab, 0) == halt_position(7)
}

test "with reduced motion, trying a weak launch anyway is seen to do something" {
  tab = open_game()
  tab.set_reduced_motion(true)
  driver.launch(tab, "7E")
  driver.aim(tab, "4S")
  tab.click("Try anyway")
  wait(500ms)
  expect driver.forecast(tab) == "Up, up… and back again. That one doesn't count."
}

test "a hint sets the controls, counts the launches already made, and doesn't go stale" {
  set_time_limit(120s)
  tab = open_game()
  driver.launch(tab, "4E 1E")
  tab.click("Hint")
  expect tab.texts(css(".hint")) == ["Try this, to finish in 3 launches in all."]
  expect tab.attribute("Strength 6", "aria-pressed") == "true"
  expect tab.attribute("Scenic", "aria-pressed") == "true"
  tab.click(each("Strength 2", "Express", "Launch", "Undo", "Restart"))
  expect tab.count(css(".hint")) == 0
}

test "a hint that's followed isn't taken back by the next one, even after an undo" {
  set_time_limit(180s)
  tab = open_rush_hour()
  driver.launch(tab, "2S 8S 4S 6S 4S 8S")

  // A search by itself needs 19 after the first of these launches.
  for button in ["Launch", "Launch", "Undo", "Launch"] {
    tab.click("Hint")
    expect tab.texts(css(".hint")) == ["Try this, to finish in 18 launches in all."]
    tab.click(button)
    wait(5s)
  }
}
