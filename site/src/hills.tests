// Every hill in the city, as the page shows it.
import test_tabs { BrowserTab, css, wait }
import ./driver {
  aim, car_position, forecast, ghost_position, halt_position, launch, open_game, pick_morning,
  score,
}
import ./line { Line, gap }
import ./mornings

with test_tabs

// After the launches in `approach`, the train is within reach of a hill, and `weak` is too weak for
// it. The route runs from the last car to just past the crest. The junction is set to Scenic.
data Climb { morning: Int, approach: Text, weak: Int, needs: Int, route: List<Int> }

const climbs: List<Climb> = [
  Climb { morning: 0, approach: "7S", weak: 4, needs: 5, route: [10, 11, 12, 13, 18, 19, 20, 21] },
  Climb { morning: 3, approach: "1S", weak: 3, needs: 4, route: [1, 2, 3, 4, 5, 6, 7, 8] },
  Climb { morning: 3, approach: "8S", weak: 5, needs: 6, route: [8, 9, 10, 11, 12, 13, 14] },
  Climb { morning: 6, approach: "", weak: 6, needs: 7, route: [0, 1, 2, 3, 4, 5, 6] },
  Climb { morning: 6, approach: "8S 3S", weak: 1, needs: 4, route: [11, 12, 13, 14, 15, 16] },
  Climb {
    morning: 7,
    approach: "",
    weak: 5,
    needs: 6,
    route: [14, 15, 16, 17, 18, 19, 23, 24, 25],
  },
  Climb { morning: 11, approach: "", weak: 5, needs: 6, route: [2, 3, 4, 5, 6, 7, 8, 9, 10, 11] },
  Climb {
    morning: 9,
    approach: "8S 6S",
    weak: 4,
    needs: 5,
    route: [16, 20, 21, 22, 23, 24, 25, 26],
  },
]

fn Climb.line(self) -> Line { mornings.all[@morning].line }
fn Climb.cars(self) -> Int { mornings.all[@morning].cars }

fn aim_at(tab: BrowserTab, climb: Climb) {
  pick_morning(tab, mornings.all[climb.morning].title)
  launch(tab, climb.approach)

  // Full strength shows no rolling back, so that starts afresh on the last click.
  aim(tab, "8S")
  tab.click("Strength {climb.weak}")
}

// Whether something is drawn `part` of the way from one halt to the next, to a twentieth of a gap.
fn is_between(position: Text?, line: Line, from: Int, to: Int, part: F64) -> Bool {
  at = driver.to_point(position)
  (at - line.halts[from].at).length().is_near(gap * part, gap / 20.0)
    and (at - line.halts[to].at).length().is_near(gap * (1.0 - part), gap / 20.0)
}

// The lead car is just short of the crest, and each of the others is a gap behind the one in front.
fn expect_stalled(climb: Climb, position: fn(Int) -> Text?) {
  for car in 0..climb.cars() {
    ahead = climb.route.size - 1 - car
    expect is_between(position(car), climb.line(), climb.route[ahead - 1], climb.route[ahead], 0.4)
  }
}

fn expect_at_start(climb: Climb, position: fn(Int) -> Text?) {
  for car in 0..climb.cars() {
    expect position(car) == halt_position(climb.route[climb.cars() - 1 - car], line: climb.line())
  }
}

fn expect_warnings(tab: BrowserTab, climb: Climb) {
  expect forecast(tab)
    == "Too weak: it would roll back. That hill needs strength {climb.needs} or more."
  expect tab.is_visible("Try anyway") and tab.count(css(".rolling-back .ghost")) == 1
  [.., foot, beyond] = climb.route else panic("a route ends with its hill")
  for sign in [css(".turn-back"), css(".hill", text: "{climb.needs}+")] {
    expect is_between(tab.attribute(sign, "transform"), climb.line(), foot, beyond, 0.5)
  }
}

fn expect_trying_rolls_back(tab: BrowserTab, climb: Climb) {
  before = (score(tab), driver.riders(tab))
  tab.click("Try anyway")
  wait(1200ms)
  expect_stalled(climb, car => car_position(tab, car))
  expect forecast(tab) == "Up, up… and back again. That one doesn't count."
  wait(1300ms)
  expect_at_start(climb, car => car_position(tab, car))
  expect (score(tab), driver.riders(tab)) == before and tab.count(css(".train.open")) == 0
}

test "each track has a sign for each of its hills, and no others" {
  tab = open_game()
  for (title, signs) in [
    ("Uphill Struggle", "4+ 6+"), ("In the Loop", "7+ 4+ 6+"), ("Crossed Wires", "6+ 5+"),
    ("First Day", "5+"),
  ] {
    pick_morning(tab, title)
    expect tab.texts(css(".hill text")).join(" ") == signs
  }
}

test "at every hill, a weak launch's outline stalls and rolls back, and so does the train" {
  set_time_limit(180s)
  climb = climbs[each(0..climbs.size)]
  tab = open_game()
  aim_at(tab, climb)
  expect_warnings(tab, climb)

  // The outline goes up and back every 2.4 seconds, for as long as it's shown.
  for _ in 0..2 {
    wait(1200ms)
    expect_stalled(climb, car => ghost_position(tab, car))
    expect_at_start(climb, car => car_position(tab, car))
    wait(1200ms)
    expect_at_start(climb, car => ghost_position(tab, car))
  }

  expect_trying_rolls_back(tab, climb)
}

test "with reduced motion, the outline stands where it would stall, and so does the train" {
  set_time_limit(180s)
  climb = climbs[each(0..climbs.size)]
  tab = open_game()
  tab.set_reduced_motion(true)
  aim_at(tab, climb)
  expect_warnings(tab, climb)
  expect_stalled(climb, car => ghost_position(tab, car))
  stall = ghost_position(tab, 0)
  wait(700ms)
  expect ghost_position(tab, 0) == stall

  expect_trying_rolls_back(tab, climb)
  expect_warnings(tab, climb)
  expect ghost_position(tab, 0) == stall
}
