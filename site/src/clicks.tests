// Quick clicks and taps on the picture.
import test_tabs { css, wait }
import ./driver { open_game, scale }

with test_tabs

test "a double click on the junction's arrow switches it twice, and one on a halt picks it" {
  tab = open_game()
  tab.resize(1280, 720)
  tab.double_click(css(".switch"))
  wait(1s)
  expect tab.attribute("Express", "aria-pressed") == "true" and scale(tab) == 1.0
  tab.double_click(css(".marker", text: "5"))
  wait(1s)
  expect tab.attribute("Strength 5", "aria-pressed") == "true" and scale(tab) == 1.0
}
