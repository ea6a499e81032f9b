import test_tabs
import ./driver { launch, open_game, pick_morning, score }

with test_tabs

test "a morning that's half played is still there after a reload, and can still be undone" {
  tab = open_game()
  pick_morning(tab, "12. Rush Hour")
  launch(tab, 6)
  tab.reload()
  expect score(tab) == ["1 of 16", "1", "7"]
  tab.click("Undo")
  expect score(tab) == ["0 of 16", "0", "7"]
}
