// What a hint promises, from a stop where a search by itself needs 18 launches in all, and then 19
// after the first of them.
import test_tabs { BrowserTab, css, wait }
import ./driver { launch, open_rush_hour, pick_morning, score }

with test_tabs

fn wander() -> BrowserTab {
  tab = open_rush_hour()
  tab.set_frame_rate(1)
  for strength in [2, 8, 4, 6, 4, 8] { launch(tab, strength, branch: "Scenic") }
  tab
}

// Presses Hint, and returns how many launches it promises in all.
fn ask(tab: BrowserTab) -> Int {
  tab.click("Hint")
  hint = tab.texts(css(".hint")).join("")
  hint.words().list().filter_map(word => word.to_int())[0]
}

fn ask_in_first_day(tab: BrowserTab) {
  pick_morning(tab, "1. First Day")
  _ = ask(tab)
  pick_morning(tab, "12. Rush Hour")
}

test "hints finish in the 18 that they promised, after a reload or a hint in another morning" {
  set_time_limit(300s)
  tab = wander()
  expect ask(tab) == 18 and driver.chosen(tab) == "7E"
  launch(tab, 7)
  if each(true, false) { tab.reload() } else { ask_in_first_day(tab) }
  for _ in 7..18 {
    if score(tab)[0] == "16 of 16" { break }
    expect ask(tab) <= 18
    tab.click("Launch")
    wait(6s)
  }

  expect score(tab)[0] == "16 of 16"
}
