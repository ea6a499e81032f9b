// How the page's parts share the window.
import test_tabs { css }
import ./driver { open_game, pick_morning }

with test_tabs

test "on the smallest phone, either way up, Rush Hour shows the picture and Launch together" {
  (width, height) = each((320, 568), (568, 320))
  tab = open_game()
  tab.resize(width, height)
  pick_morning(tab, "12. Rush Hour")
  button = tab.bounding_box("Launch")
  expect tab.bounding_box(css("#stage")).y >= 0.0
  expect button.y + button.height <= F64(height)
}
