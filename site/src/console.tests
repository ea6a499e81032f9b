import test_tabs { css }
import ./driver { open_game, pick_morning }

with test_tabs

test "on a tablet, the zoom buttons don't cover the end of a hint's forecast" {
  tab = open_game()
  tab.resize(800, 1100)
  pick_morning(tab, "12. Rush Hour")
  tab.click("Hint")
  expect not tab.bounding_box(css(".serves")).overlaps(tab.bounding_box("Zoom in"))
}
