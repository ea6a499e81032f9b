import test_tabs { css }
import ./driver { open_game, open_rush_hour, pick_morning }

with test_tabs

test "on a tablet, the zoom buttons don't cover the end of a hint's forecast" {
  tab = open_game()
  tab.resize(800, 1100)
  pick_morning(tab, "Rush Hour")
  tab.click("Hint")
  expect not tab.bounding_box(css(".serves")).overlaps(tab.bounding_box("Zoom in"))
}

test "at any size, a long forecast is clear of the picture and of every control and heading" {
  set_time_limit(120s)
  tab = open_rush_hour()
  tab.click("Hint")
  for height in [360, 570, 900] {
    for width in 320..=1280 by 40 {
      tab.resize(width, height)
      neighbors = tab.bounding_boxes(css("#stage, button, h2"))
      for words in tab.bounding_boxes(css(".forecast span")) {
        expect not neighbors.any(box => box.overlaps(words))
      }
    }
  }
}
