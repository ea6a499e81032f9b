// What Hint does, and what it promises.
import test_tabs { BrowserTab, css, wait }
import ./driver {
  launch, listed, open_game, open_rush_hour, pencil, pick_morning, score, select, summary,
}

with test_tabs

test "a hint sets the controls, counts the launches already made, and doesn't go stale" {
  set_time_limit(120s)
  tab = open_game()
  launch(tab, "4E 1E")
  tab.click("Hint")
  expect tab.texts(css(".hint")) == ["Try this, to finish in 3 launches in all."]
  expect tab.attribute("Strength 6", "aria-pressed") == "true"
  expect tab.attribute("Scenic", "aria-pressed") == "true"
  tab.click(each("Strength 2", "Express", "Launch", "Undo", "Restart"))
  expect tab.count(css(".hint")) == 0
}

test "there's no hint during a ride, and asking then doesn't bring one afterward" {
  tab = open_game()
  for key in ["4", "l"] { tab.press(key) }
  wait(500ms)
  tab.press("h")
  for _ in 0..2 {
    expect tab.count(css(".hint")) == 0 and driver.chosen(tab) == "4E"
    wait(5s)
  }

  tab.press("h")
  expect driver.chosen(tab) == "7S"
  expect driver.forecast(tab)
    == "Try this, to finish in 2 launches in all. At this stop, 2 riders step out."
}

test "a hint changes the selected entry, and counts only those before it" {
  set_time_limit(120s)
  tab = open_game()
  launch(tab, "4E")
  pencil(tab, "1E 2E 8E 8E")
  select(tab, 3)
  tab.click("Hint")
  expect tab.texts(css(".hint")) == ["Try this, to finish in 3 launches in all."]
  expect listed(tab) == "4E 1e 6s 8e 8e" and tab.count(css(".unreached")) == 2
}

test "seven hints that are pencilled in make a plan at par, which stays with its morning" {
  set_time_limit(180s)
  tab = open_rush_hour()
  for _ in 0..7 {
    tab.click("Hint")
    expect tab.texts(css(".hint")) == ["Try this, to finish in 7 launches in all."]
    tab.click("Pencil")
  }

  expect summary(tab) == "Plan: 16 of 16 at work after 7 launches."
  expect score(tab) == ["0 of 16", "0", "7"]
  plan = listed(tab)
  pick_morning(tab, "First Day")
  expect listed(tab) == ""
  pick_morning(tab, "Rush Hour")
  expect listed(tab) == plan and tab.count(css(".pencilled")) == 7
}

// Goes to a stop where a search by itself needs 18 launches in all, and then 19 after the first of
// them.
fn wander() -> BrowserTab {
  tab = open_rush_hour()
  tab.set_frame_rate(1)
  launch(tab, "2S 8S 4S 6S 4S 8S")
  tab
}

// Presses Hint, and returns how many launches it promises in all.
fn hint_total(tab: BrowserTab) -> Int {
  tab.click("Hint")
  hint = tab.texts(css(".hint")).join("")
  hint.words().list().filter_map(word => word.to_int())[0]
}

fn ask_in_first_day(tab: BrowserTab) {
  pick_morning(tab, "First Day")
  _ = hint_total(tab)
  pick_morning(tab, "Rush Hour")
}

test "a hint that's followed isn't taken back by the next one, even after an undo" {
  set_time_limit(180s)
  tab = wander()
  for button in ["Launch", "Launch", "Undo", "Launch"] {
    tab.click("Hint")
    expect tab.texts(css(".hint")) == ["Try this, to finish in 18 launches in all."]
    tab.click(button)
    wait(5s)
  }
}

test "hints finish in the 18 that they promised, after a reload or a hint in another morning" {
  set_time_limit(300s)
  tab = wander()
  expect hint_total(tab) == 18 and driver.chosen(tab) == "7E"
  launch(tab, "7E")
  if each(true, false) { tab.reload() } else { ask_in_first_day(tab) }
  for _ in 7..18 {
    if score(tab)[0] == "16 of 16" { break }
    expect hint_total(tab) <= 18
    tab.click("Launch")
    wait(6s)
  }

  expect score(tab)[0] == "16 of 16"
}

// The first is left at the start of the morning.
fn two_tabs() -> (BrowserTab, BrowserTab) {
  first = open_rush_hour()
  first.click("Sound")  // They share the switch, so this lets the second turn it off.
  (first, wander())
}

type Break = reload | hint_elsewhere | play_elsewhere | restart_and_undo | hint_in_an_idle_tab

fn take_a_break(tab: BrowserTab, idle: BrowserTab, kind: Break) {
  match kind {
    :reload => tab.reload()
    :hint_elsewhere => ask_in_first_day(tab)
    :play_elsewhere => {
      pick_morning(tab, "First Day")
      for key in ["h", "l"] { tab.press(key) }
      wait(5s)
      tab.reload()
      pick_morning(tab, "Rush Hour")
    }
    :restart_and_undo => {
      for key in ["r", "z"] { tab.press(key) }
      tab.reload()
    }
    :hint_in_an_idle_tab => {
      expect hint_total(idle) == 7
      tab.reload()
    }
  }
}

test "whatever comes before and after a hint's launch, ridden or pencilled, the total doesn't rise" {
  set_time_limit(120s)
  kind = Break.all[each(0..Break.all.size)]
  (idle, tab) = two_tabs()
  promised = hint_total(tab)
  expect driver.chosen(tab) == "7E"
  take_a_break(tab, idle, kind)
  if each(true, false) { launch(tab, "7E") } else { pencil(tab, "7E") }
  take_a_break(tab, idle, kind)
  expect driver.entries(tab).size == 7 and hint_total(tab) <= promised
}

test "of two tabs that play one morning, each keeps its promise, and so does the one that's kept" {
  set_time_limit(120s)
  (other, tab) = two_tabs()
  promised = hint_total(tab)
  for key in ["h", "p"] { other.press(key) }
  launch(tab, "7E")
  expect hint_total(other) == 7
  if each(false, true) { tab.reload() }
  expect hint_total(tab) <= promised
}
