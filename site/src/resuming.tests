import random
import test_tabs { css, wait }
import ./circuit { Launch }
import ./driver {
  car_position, halt_position, heading, launch, open_game, open_rush_hour, pick_morning, score,
}
import ./model { Model }
import ./mornings
import ./notation { random_launch, written }

with test_tabs

test "a morning that's half played is still there after a reload, and can still be undone" {
  tab = open_rush_hour()
  launch(tab, "6E")
  tab.reload()
  expect score(tab) == ["1 of 16", "1", "7"]
  tab.click("Undo")
  expect score(tab) == ["0 of 16", "0", "7"]
}

type Step = launch | undo | restart | pick | reload

const steps: List<Step> = [
  :launch, :launch, :launch, :undo, :undo, :restart, :restart, :pick, :pick, :reload,
]

test "whatever the player does, only Undo and Restart take a launch away" {
  set_time_limit(300s)
  var dice = random.new(each(0..4))
  var made = List.filled(3, List<Launch>()), number = 0

  // What Undo would bring back.
  var dropped = List<Launch>()
  tab = open_game()
  tab.set_frame_rate(2)
  for _ in 0..60 {
    match steps[dice.below(steps.size)] {
      :launch => {
        // Nothing this strong rolls back in the first three mornings.
        next = random_launch(edit dice, weakest: 5)
        launch(tab, written(next))
        made[number].push(next)
        dropped.clear()
      }
      :undo => {
        tab.press("z")
        if made[number].pop() is none { made[number] = dropped }
        dropped.clear()
      }
      :restart => {
        tab.press("r")
        if not made[number].is_empty() { dropped = made[number] }
        made[number].clear()
      }
      :pick => {
        number = dice.below(made.size)
        pick_morning(tab, mornings.all[number].title)
        dropped.clear()
      }
      :reload => {
        tab.reload()
        if made[number].is_empty() { number = 0 }
        dropped.clear()
      }
    }

    var model = Model(mornings.all[number])
    for past in made[number] { _ = model.launch(past) }
    expect tab.texts(css("#mornings")) == [heading(mornings.all[number].title)]
    expect score(tab)[..2] == ["{model.at_work} of {model.morning.trips.size}", "{model.launches}"]
    expect car_position(tab, 0) == halt_position(model.train[0])
  }
}

test "two tabs that launch together each keep their own morning, and an idle one erases neither" {
  set_time_limit(120s)
  (tab, other, idle) = (open_game(), open_game(), open_game())
  pick_morning(other, "The Long Game")
  tab.click("Launch")
  other.click("Launch")
  wait(5s)
  for key in ["z", "r"] { idle.press(key) }
  expect score(idle)[1] == "0"
  for title in ["The Long Game", "First Day"] {
    pick_morning(idle, title)
    expect score(idle)[1] == "1"
  }
}

test "with storage that's damaged and full, a morning can be played, left and picked up again" {
  tab = open_game()
  tab.store(:local, "office-roller-coaster-progress", "nonsense")
  tab.reload()
  tab.set_storage_full(true)
  launch(tab, "4E")
  for title in ["Musical Chairs", "First Day"] { pick_morning(tab, title) }
  expect score(tab) == ["3 of 5", "1", "2"]
}

test "launches that were saved before there were plans still load" {
  tab = open_game()
  old_save = `{"launches":{"Rush Hour":[{"strength":6,"branch":"express"}]},"latest":"Rush Hour"}`
  tab.store(:local, "office-roller-coaster-progress", old_save)
  tab.reload()
  expect score(tab) == ["1 of 16", "1", "7"] and driver.listed(tab) == "6E"
}

test "a plan that was saved before hints were kept still loads, and gets a hint" {
  tab = open_game()
  four = `{"First Day":[{"strength":4,"branch":"express"}]}`
  old_save = `{"launches":{"First Day":[]},"plans":` + four + `,"latest":"First Day"}`
  tab.store(:local, "office-roller-coaster-progress", old_save)
  tab.reload()
  tab.click("Hint")
  expect driver.listed(tab) == "4e" and driver.chosen(tab) == "7S"
}

test "results, launches, plans and hints are read and written in the form that they've always had" {
  tab = open_game()
  (six, one) = (`{"strength":6,"branch":"express"}`, `{"strength":1,"branch":"express"}`)
  progress = `{"launches":{"Rush Hour":[6E]},"plans":{"Rush Hour":[1E]},`
    + `"advised":{"Rush Hour":[]},"latest":"Rush Hour"}`
  stored = progress.replace("6E", six).replace("1E", one)
  tab.store(:local, "office-roller-coaster", `{"best":{"First Day":3}}`)
  tab.store(:local, "office-roller-coaster-progress", stored)
  tab.reload()
  expect tab.texts(css("#mornings")) == ["12. Rush Hour"] and score(tab) == ["1 of 16", "1", "7"]
  expect driver.listed(tab) == "6E 1e"
  expect driver.summary(tab) == "Plan: 4 of 16 at work after 2 launches."

  tab.press("z")
  expect tab.stored(:local, "office-roller-coaster-progress") == stored.replace(one, "")
  expect driver.picker_note(tab, "First Day") == "Par 2, your best 3"
}

test "two tabs that pencil in different mornings each keep their own plan" {
  (tab, other) = (open_game(), open_game())
  pick_morning(other, "The Long Game")
  for strength in [5, 6] {
    driver.pencil(tab, "{strength}E")
    driver.pencil(other, "{strength + 2}S")
  }

  pick_morning(tab, "The Long Game")
  pick_morning(other, "First Day")
  expect driver.listed(tab) == "7s 8s" and driver.listed(other) == "5e 6e"
}
