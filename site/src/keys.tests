import test_tabs { BrowserTab, css, wait }
import ./driver { open_game, score }

with test_tabs

test "a morning can be played with the keyboard alone" {
  tab = open_game()
  for key in ["left", "3", "right", "space"] { tab.press(key) }
  wait(5s)
  for key in ["8", "right", "left", "b", "l"] { tab.press(key) }
  wait(5s)
  expect score(tab) == ["5 of 5", "2", "2"]
  tab.press("enter")
  expect tab.is_visible("2. Musical Chairs")
}

test "there are keys for a hint, undo and restart" {
  tab = open_game()
  tab.press("h")
  for _ in 0..3 {
    tab.press("l")
    wait(5s)
  }

  tab.press("z")
  expect score(tab) == ["3 of 5", "2", "2"]
  tab.press("r")
  expect score(tab) == ["0 of 5", "0", "2"]
}

test "the keys don't reach the game while the help is open" {
  tab = open_game()
  tab.click("How to play")
  tab.press("l")
  wait(5s)
  tab.click("All aboard")
  expect score(tab) == ["0 of 5", "0", "2"] and tab.count(css("dialog")) == 0
}

// Holds a key down, while it repeats, for longer than a ride takes.
fn hold(tab: BrowserTab, key: Str) {
  tab.key_down(key)
  for _ in 0..7 {
    wait(500ms)
    tab.key_repeat(key)
  }

  tab.key_up(key)
  wait(5s)
}

test "holding L launches once" {
  tab = open_game()
  hold(tab, "l")
  expect score(tab) == ["0 of 5", "1", "2"]
}

test "holding a key does what one press does, but a held arrow keeps going" {
  set_time_limit(120s)
  held = all.map(command => Text(command.keys)) + ["space", "enter"]
  key = held[each(0..held.size)]
  (holder, presser) = (open_game(), open_game(browser: "other"))
  for tab in [holder, presser] {
    driver.launch(tab, "1E 2E")
    tab.press("4")
  }

  hold(holder, key)
  for _ in 0..if key is "left" | "right" { 8 } else { 1 } { presser.press(key) }
  wait(5s)
  expect holder.screen() == presser.screen()
}
