// Which strengths are marked weak, beside the plain model.
import random
import test_tabs { BrowserTab, becomes_true, css }
import ./circuit { Branch, Launch }
import ./driver { forecast, open_game, pick_morning }
import ./model { Model }
import ./mornings
import ./notation { random_launch, written }

with test_tabs

fn expect_marked(tab: BrowserTab, model: Model) {
  for branch in Branch.all {
    tab.click(branch.label)
    launches = List.filled_by(8, i => Launch { strength: i + 1, branch })
    weak = launches.filter(launch => model.hill_in_the_way(launch) is not none)
    expect tab.texts(css("button.weak")) == weak.map(launch => "{launch.strength}")
  }
}

// Follows the ride that has just set off until its doors close.
fn expect_marked_all_the_way(tab: BrowserTab, end: Model) {
  for stage in ["Hold on to your briefcases!", "All doors open."] {
    expect forecast(tab).starts_with(stage)
    expect_marked(tab, end)
    expect becomes_true(4s, () => not forecast(tab).starts_with(stage))
  }
}

type Start = launched | run

test "at each stage of any ride, launched or run, the marks are those of the stop where it ends" {
  set_time_limit(120s)

  // These are on the tracks that have several hills.
  (number, start) = (each(3, 6, 11), each(Start.launched, Start.run))
  var dice = random.new(number), model = Model(mornings.all[number])
  var rides = List<(Launch, Model)>()
  while rides.size < 6 {
    launch = random_launch(edit dice)
    if not model.launch(launch).is_empty() { rides.push((launch, model)) }
  }

  tab = open_game()
  tab.set_frame_rate(4)
  pick_morning(tab, model.morning.title)
  for (launch, end) in rides {
    driver.aim(tab, written(launch))
    tab.click(if start is :run { "Pencil" } else { "Launch" })
    if start is :launched { expect_marked_all_the_way(tab, end) }
    expect_marked(tab, end)
  }

  if start is :run {
    tab.click("Run plan")
    for (_, end) in rides { expect_marked_all_the_way(tab, end) }
    expect_marked(tab, model)
  }
}
