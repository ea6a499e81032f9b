import test_tabs { BrowserTab, css, wait }
import ./circuit { Branch, Launch }
import ./driver { car_position, halt_position, open_game, pick_morning }
import ./model { Model }
import ./mornings

with test_tabs

// A click fails the test if anything else is drawn over its target.
fn expect_arrow_works(tab: BrowserTab) {
  tab.click("Express")
  for branch in ["Scenic", "Express"] {
    tab.click(css(".switch"))
    expect tab.attribute(branch, "aria-pressed") == "true"
  }
}

// Launches to each office that's still to be visited, by clicking its halt, and comes back by Undo.
fn tour(tab: BrowserTab, model: Model, edit visited: Set<Int>) {
  expect_arrow_works(tab)
  var onward = List<(Launch, Model)>()
  for branch in Branch.all {
    for strength in 1..=8 {
      var next = copy model
      _ = next.launch(Launch { strength, branch })
      if visited.has(next.train[0]) { continue }
      visited.add(next.train[0])
      onward.push((Launch { strength, branch }, next))
    }
  }

  for (launch, next) in onward {
    tab.click(launch.branch.label)
    tab.click(css(".marker", text: "{launch.strength}"))
    tab.click("Launch")
    wait(2s)
    expect car_position(tab, 0) == halt_position(next.train[0], line: next.morning.line)
    tour(tab, next, edit visited)
    tab.click("Undo")
  }
}

test "every halt can be picked in the picture, and the junction's arrow can be clicked from each" {
  set_time_limit(300s)

  // These mornings have the longest train on each track.
  morning = mornings.all[each(2, 5, 8, 11)]
  tab = open_game()
  tab.set_reduced_motion(true)
  pick_morning(tab, morning.title)
  var visited = Set.of([morning.depot])
  tour(tab, Model(morning), edit visited)
  expect visited.size == morning.line.halts.size
}
