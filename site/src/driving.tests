// A single ride, from setting off until the doors close.
import test_tabs { css, wait }
import ./driver { car_position, halt_position, open_game, score }

with test_tabs

test "the doors stay shut until the train stops, and then people cross together" {
  tab = open_game()
  tab.click("Strength 4")
  tab.click("Launch")
  wait(700ms)
  expect tab.count(css(".train.open")) == 0 and score(tab) == ["0 of 5", "0", "2"]
  expect car_position(tab, 0) != halt_position(6) and car_position(tab, 0) != halt_position(10)
  wait(1s)
  expect tab.count(css(".train.open")) == 1 and car_position(tab, 0) == halt_position(10)
  expect tab.count(css(".leaving")) == 3 and tab.count(css(".boarding")) == 2
  expect tab.texts(css(".cheer")) == ["5 at once!"]
}

test "a double click launches once, and the controls can't redirect a moving train" {
  tab = open_game()
  tab.click("Strength 8")
  tab.double_click("Launch")
  wait(300ms)
  tab.click("Scenic")
  tab.click("Strength 2")
  wait(10s)
  expect score(tab) == ["0 of 5", "1", "2"] and car_position(tab, 0) == halt_position(14)
}

test "a weak launch that's tried anyway comes back, and isn't counted" {
  tab = open_game()
  driver.launch(tab, "7E 4S")
  expect score(tab) == ["0 of 5", "1", "2"] and car_position(tab, 0) == halt_position(13)
  tab.click("Undo")
  expect car_position(tab, 0) == halt_position(6)
}

test "with reduced motion, the train arrives without travelling" {
  tab = open_game()
  tab.set_reduced_motion(true)
  tab.click("Launch")
  wait(50ms)
  expect car_position(tab, 0) == halt_position(7)
}

test "with reduced motion, trying a weak launch anyway is seen to do something" {
  tab = open_game()
  tab.set_reduced_motion(true)
  driver.launch(tab, "7E")
  driver.aim(tab, "4S")
  tab.click("Try anyway")
  wait(500ms)
  expect driver.forecast(tab) == "Up, up… and back again. That one doesn't count."
}
