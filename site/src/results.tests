import test_tabs { BrowserTab, css, wait }
import ./driver { aim, launch, open_game, pick_morning, score }

with test_tabs

fn finish_at_par(tab: BrowserTab) { launch(tab, "4E 7S") }

fn finish_in_three(tab: BrowserTab) { launch(tab, "4E 1E 6S") }

// What the list of mornings shows after a reload, for those that have a result.
fn saved_results(tab: BrowserTab) -> List<Text> {
  tab.reload()
  tab.click(css("#mornings"))
  titles = tab.texts(css(".morning strong"))
  var results = List<Text>()
  for number, note in tab.texts(css(".morning small")) {
    if note.contains("best") { results.push("{titles[number]}: {note}") }
  }

  results
}

test "finishing at par earns three stars, and leads to the next morning" {
  tab = open_game()
  finish_at_par(tab)
  expect tab.texts(css(".result p")) == ["5 workers in 2 launches. It can't be done in fewer."]
  expect tab.count(css(".result .earned")) == 3
  tab.click("Next morning")
  expect tab.is_visible("2. Musical Chairs") and score(tab) == ["0 of 5", "0", "3"]
}

test "finishing above par says what's possible, and the last launch can still be undone" {
  tab = open_game()
  finish_in_three(tab)
  expect tab.texts(css(".result p")) == ["5 workers in 3 launches. It can be done in 2."]
  expect tab.count(css(".result .earned")) == 2
  tab.press("escape")
  tab.press_in("Launch", "enter")
  wait(5s)
  expect score(tab) == ["5 of 5", "3", "2"]
  tab.click("Undo")
  expect score(tab) == ["3 of 5", "2", "2"]
}

test "the best result outlasts a worse one and a reload" {
  set_time_limit(120s)
  tab = open_game()
  finish_at_par(tab)
  tab.click("Ride again")
  finish_in_three(tab)
  tab.reload()
  tab.click("2. Musical Chairs")
  expect tab.texts(css(".morning small"))[..2] == ["Par 2, your best 2", "Par 3"]
  expect tab.count(css(".earned")) == 3
}

test "picking another morning stops the ride, and picking the same one doesn't" {
  tab = open_game()
  launch(tab, "4E")
  pick_morning(tab, "First Day")
  expect score(tab) == ["3 of 5", "1", "2"]
  pick_morning(tab, "Rush Hour")
  tab.click("Strength 8")
  tab.click("Launch")
  wait(each(500ms, 2400ms))
  pick_morning(tab, "The Long Game")
  wait(5s)
  expect score(tab) == ["0 of 7", "0", "4"]
}

test "a result from another tab doesn't move this one on" {
  set_time_limit(120s)
  (tab, other) = (open_game(), open_game())
  finish_at_par(other)
  tab.click("1. First Day")
  expect tab.count(css(".earned")) == 3
}

test "the game can be finished with storage that's damaged and full" {
  tab = open_game()
  tab.store(:local, "office-roller-coaster", "nonsense")
  tab.reload()
  tab.set_storage_full(true)
  finish_at_par(tab)
  expect tab.is_visible("A perfect commute!")
}

test "a morning gets no result if its last ride is called off, and nor does any other" {
  tab = open_game()
  launch(tab, "4E")
  aim(tab, "7S")
  tab.click("Launch")
  wait(500ms)
  match each("Undo", "Restart", "Musical Chairs") {
    "Musical Chairs" => pick_morning(tab, "Musical Chairs")
    button => tab.click(button)
  }

  wait(5s)
  expect saved_results(tab).is_empty()
}

test "two tabs that finish different mornings together each save their own result alone" {
  set_time_limit(120s)
  (tab, other) = (open_game(), open_game())
  launch(tab, "4E")
  aim(tab, "7S")
  pick_morning(other, "Musical Chairs")
  launch(other, "7E 1S")
  aim(other, "2E")
  tab.click("Launch")
  other.click("Launch")
  wait(5s)
  expect saved_results(tab)
    == ["1. First Day: Par 2, your best 2", "2. Musical Chairs: Par 3, your best 3"]
}

test "a result that's been dismissed doesn't come back after the help" {
  tab = open_game()
  finish_at_par(tab)
  tab.press("escape")
  tab.click("How to play")
  tab.click("All aboard")
  expect tab.count(css("dialog")) == 0
}

test "each finish shows its result once, whichever dialog is opened during it or afterward" {
  set_time_limit(120s)
  opener = each(Text("How to play"), css("#mornings"))
  tab = open_game()
  launch(tab, "4E")
  aim(tab, "7S")
  for _ in 0..2 {
    tab.click("Launch")
    for results_due in [1, 0] {
      tab.click(opener)
      wait(5s)
      expect tab.count(css("dialog")) == 1 and tab.count(css(".result")) == 0
      tab.press("escape")
      expect tab.count(css(".result")) == results_due
      tab.press("escape")
    }

    tab.click("Undo")
  }
}

test "over twice par earns one star, a better ride earns two, and the morning then starts afresh" {
  set_time_limit(120s)
  tab = open_game()
  launch(tab, "1E 1E 1E 1E 7S")
  expect tab.count(css(".result .earned")) == 1 and tab.is_visible("Everybody made it!")
  expect tab.texts(css(".result p")) == ["5 workers in 5 launches. It can be done in 2."]
  tab.click("Ride again")
  launch(tab, "1E 1E 2E 7S")
  expect tab.count(css(".result .earned")) == 2
  tab.press("escape")
  pick_morning(tab, "First Day")
  expect score(tab) == ["0 of 5", "0", "2"] and tab.is_disabled("Undo")
  expect driver.picker_note(tab, "First Day") == "Par 2, your best 4"
}
