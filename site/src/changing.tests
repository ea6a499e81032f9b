import test_tabs { BrowserTab, css, wait }
import ./driver {
  aim, car_position, entries, forecast, halt_position, launch, listed, open_game, open_rush_hour,
  pencil, score, select, selected, summary,
}

with test_tabs

// Its second entry is changed so that the third would roll back.
fn block_a_plan() -> BrowserTab {
  tab = open_rush_hour()
  pencil(tab, "6E 1E 3S 6E")
  select(tab, 2)
  aim(tab, "6S")
  tab
}

test "selecting the third of seven launches takes five back into pencil, and B mends the morning" {
  set_time_limit(120s)
  tab = open_rush_hour()
  launch(tab, "6E 1E 3E 6E 1E 8E 6E")
  expect score(tab) == ["7 of 16", "7", "7"]
  select(tab, 3)
  expect score(tab) == ["4 of 16", "2", "7"] and listed(tab) == "6E 1E 3e 6e 1e 8e 6e"
  expect summary(tab) == "Plan: 7 of 16 at work after 7 launches."
  tab.press("b")
  expect summary(tab) == "Plan: 16 of 16 at work after 7 launches."
  expect listed(tab) == "6E 1E 3s 6e 1e 8e 6e" and tab.count(css("dialog")) == 0
  tab.click(css("#mornings"))
  expect tab.count(css(".earned")) == 0
  tab.press("escape")

  tab.click("Run plan")
  wait(20s)
  expect score(tab) == ["16 of 16", "7", "7"] and tab.count(css(".result .earned")) == 3
}

test "a change can block the plan, which greys what follows and takes no more" {
  set_time_limit(120s)
  tab = block_a_plan()
  expect entries(tab) == [
    "6 Express 1 out, 2 in",
    "6 Scenic 0 out, 2 in",
    "3 Scenic rolls back",
    "6 Express not reached",
  ]
  expect tab.texts(css(".blocks strong")) == ["3 Scenic"]
  expect tab.texts(css(".unreached strong")) == ["6 Express"]
  expect summary(tab) == "Plan: 1 of 16 at work after 2 launches."

  // The first press only lets go of the entry.
  tab.press("p")
  expect selected(tab).is_empty() and tab.count(css(".refusal")) == 0
  pencil(tab, "8E")
  expect forecast(tab)
    == "Can't pencil that in. The plan is blocked: change or remove the launch that rolls back."
  tab.reload()
  expect listed(tab) == "6e 6s 3s 6e"
}

test "a run halts before a block, and shows that entry rolling back" {
  set_time_limit(120s)
  tab = block_a_plan()
  for _ in 0..2 {
    tab.click("Run plan")
    wait(8s)
    expect score(tab) == ["1 of 16", "2", "7"] and listed(tab) == "6E 6S 3s 6e"
    expect selected(tab) == ["3 Scenic rolls back"] and tab.count(css(".rolling-back")) == 1
    expect forecast(tab)
      == "Planning: Too weak: it would roll back. That hill needs strength 5 or more."
  }

  before = car_position(tab, 0)
  tab.press("l")
  wait(1s)
  expect car_position(tab, 0) == before and tab.count(css(".train.planned")) == 1
}

test "a greyed entry has no preview or hint, but can be changed and removed" {
  set_time_limit(120s)
  tab = block_a_plan()
  select(tab, 4)
  expect forecast(tab) == "Planning: The plan doesn't get as far as this launch."
  expect tab.count(css(".ghost, .marker, .weak")) == 0
  for key in ["2", "h"] { tab.press(key) }
  expect listed(tab) == "6e 6s 3s 2e" and tab.count(css(".hint")) == 0
  tab.press(each("delete", "backspace"))
  expect listed(tab) == "6e 6s 3s" and tab.count(css(".ghost")) == 1
}

test "changing one entry and removing another leaves the rest, and earns no star" {
  set_time_limit(120s)
  tab = open_game()
  pencil(tab, "3E 1E 7S")
  select(tab, 1)
  aim(tab, "4E")
  select(tab, 2)
  tab.click("Remove")
  expect listed(tab) == "4e 7s" and summary(tab) == "Plan: 5 of 5 at work after 2 launches."

  // With nothing selected, there's nothing to remove.
  tab.press("delete")
  expect listed(tab) == "4e 7s" and forecast(tab) == "Planning: This plan gets everybody to work."
  tab.click("Undo")
  expect listed(tab) == "4e" and summary(tab) == "Plan: 3 of 5 at work after 1 launch."
  tab.click(css("#mornings"))
  expect tab.count(css(".earned")) == 0
}

test "an entry is previewed from the stop before, and the picture's controls change it too" {
  set_time_limit(120s)
  tab = open_game()
  pencil(tab, "7E 8S 2E")
  select(tab, 2)
  expect car_position(tab, 0) == halt_position(13)
  expect tab.attribute("Strength 8", "aria-pressed") == "true"
  tab.click(css(".marker", text: "4"))
  expect listed(tab) == "7e 4s 2e" and tab.count(css(".rolling-back, .entry.blocks")) == 2
  tab.click(css(".switch"))
  expect listed(tab) == "7e 4e 2e" and car_position(tab, 0) == halt_position(13)
  tab.click("Pencil")
  expect listed(tab) == "7e 4e 2e" and car_position(tab, 0) == halt_position(1)
}

test "a launch can't be taken back into pencil during a ride" {
  tab = open_game()
  launch(tab, "4E")
  tab.click("Launch")
  wait(each(500ms, 1600ms))
  tab.press_in(css("#entry-0 .entry"), "enter")
  wait(5s)
  expect listed(tab) == "4E 4E"
}

test "the keyboard can select an entry, and a screen reader hears all that each shows" {
  set_time_limit(120s)
  tab = open_rush_hour()
  launch(tab, "6E 1E")
  pencil(tab, "3S 6E")
  for key in ["1", "tab", "tab", "enter"] { tab.press(key) }
  expect selected(tab) == ["1 Express 3 out, 2 in"] and tab.is_focused(css("#entry-1 .entry"))
  for key in ["6", "b"] { tab.press(key) }
  expect List.filled_by(4, turn => tab.name_of(css("#entry-{turn} .entry"))) == [
    "Launch 1, made: strength 6 Express, 1 out, 2 in",
    "Launch 2, pencilled: strength 6 Scenic, 0 out, 2 in",
    "Launch 3, pencilled: strength 3 Scenic, rolls back, and blocks the plan",
    "Launch 4, pencilled: strength 6 Express, not reached",
  ]
}

test "a plan that's blocked at its first entry goes nowhere, and Remove leaves nothing to undo" {
  tab = open_rush_hour()
  pencil(tab, "6E")
  select(tab, 1)
  tab.press("5")
  expect entries(tab) == ["5 Express rolls back"]
  expect summary(tab) == "Plan: 0 of 16 at work after 0 launches."
  before = car_position(tab, 0)
  tab.click("Run plan")
  wait(1s)
  expect car_position(tab, 0) == before and selected(tab) == ["5 Express rolls back"]
  tab.click("Remove")
  expect listed(tab) == "" and tab.is_disabled("Undo") and driver.chosen(tab) == "5E"
  expect tab.texts(css("#launch")) == ["Try anyway"]
}
