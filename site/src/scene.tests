// Plays the mornings on the page, and holds the picture to the plain model.
import test_tabs { BrowserTab, becomes_true, css, wait }
import ./circuit { Branch, Launch }
import ./driver {
  car_position, forecast, ghost_position, halt_position, open_game, person_in, pick_morning, riders,
  score,
}
import ./model { Exchange, Model }
import ./mornings
import ./notation { written }
import ./solver

with test_tabs

fn company(model: Model, worker: Int?) -> Text {
  if worker is some(id) { model.morning.employer(id).label } else { "-" }
}

// Selects whatever is drawn at an office's room.
fn at_room(model: Model, office: Int) -> Text {
  "[transform='translate({model.morning.line.halts[office].room.svg()})']"
}

// Each person whom the sentence counts has a tag.
fn tags(door: Exchange) -> List<Text> {
  var words = List<Text>()
  if door.left is not none { words.push("OUT") }
  if door.boarded is not none { words.push("IN") }
  for _ in 0..door.turned_away { words.push("FULL") }
  words
}

fn sentence(exchanges: [Exchange]) -> Text {
  var parts = List<Text>()
  for (count, one, several) in [
    (exchanges.count(door => door.left is not none), "rider steps out", "riders step out"),
    (exchanges.count(door => door.boarded is not none), "worker boards", "workers board"),
    (exchanges.sum(door => door.turned_away), "finds the car full", "find their cars full"),
  ] {
    if count > 0 {
      parts.push("{count} {if count == 1 { one } else { several }}")
    }
  }

  "At this stop, {if parts.is_empty() { "nobody gets on or off" } else { parts.join(", ") }}."
}

fn expect_standing(tab: BrowserTab, model: Model) {
  morning = model.morning
  for car, office in model.train {
    expect car_position(tab, car) == halt_position(office, line: morning.line)
  }

  expect riders(tab) == model.seats.map(rider => company(model, rider))
  expect score(tab)
    == ["{model.at_work} of {morning.trips.size}", "{model.launches}", "{morning.par}"]
  expect tab.count(css(".waiting")) == model.waiting.size
  for office in 0..morning.line.halts.size {
    for turn, id in model.queue_at(office) {
      spot = "{at_room(model, office)} .waiting[transform='translate({[24, -16][turn]} 5)']"
      expect person_in(tab, spot) == company(model, id)
    }
  }
}

fn expect_markers(tab: BrowserTab, model: Model, branch: Branch) {
  var scout = copy model, weak = List<Text>()
  for strength in 1..=8 {
    scout.crawl(branch)
    halt = halt_position(scout.train[0], line: model.morning.line)
    expect tab.texts(css("[transform='{halt}'] > .marker")) == ["{strength}"]
    if model.hill_in_the_way(Launch { strength, branch }) is not none { weak.push("{strength}") }
  }

  expect tab.texts(css(".marker.weak")) == weak and tab.texts(css("button.weak")) == weak
}

fn expect_preview(tab: BrowserTab, take model: Model, launch: Launch) {
  for car, rider in model.seats {
    expect person_in(tab, ".ghost [data-car='{car}']") == company(model, rider)
  }

  // A standing car keeps its rider, unless another car would stop in its place.
  var after = copy model
  is_stopping = not after.launch(launch).is_empty()
  for car, office in model.train {
    rider = if is_stopping and after.train.has(office) { none } else { model.seats[car] }
    expect person_in(tab, ".scene > .train [data-car='{car}']") == company(model, rider)
  }

  // An outline is left unfilled exactly where there's a car to show through it.
  for car, office in after.train {
    is_unfilled = tab.count(css(".ghost [data-car='{car}'] > .over-car")) == 1
    expect is_unfilled == (is_stopping and model.train.has(office))
  }

  if model.hill_in_the_way(launch) is some(hill) {
    expect forecast(tab)
      == "Too weak: it would roll back. That hill needs strength {hill.needs} or more."
    expect tab.count(css(".rolling-back .ghost")) == 1 and tab.count(css(".stop")) == 0
    return
  }

  exchanges = model.launch(launch)
  expect forecast(tab) == sentence(exchanges)
  expect tab.count(css(".rolling-back, .turn-back")) == 0
  expect tab.count(css(".stop")) == model.train.size
  for car, office in model.train {
    door = exchanges[car]
    expect ghost_position(tab, car) == halt_position(office, line: model.morning.line)
    stop = ".stop{at_room(model, office)}"
    expect tab.texts(css("{stop} text")) == tags(door)

    // No tag hides another.
    expect [-24, 24].count(x => tab.count(css("{stop} text[x='{x}']")) == 1) == tags(door).size
  }
}

fn expect_doors_open(tab: BrowserTab, model: Model, exchanges: [Exchange]) {
  expect becomes_true(5s, () => tab.count(css(".train.open")) == 1)
  for car, exchange in exchanges {
    expect car_position(tab, car) == halt_position(model.train[car], line: model.morning.line)
    expect person_in(tab, "[data-car='{car}'] .leaving") == company(model, exchange.left)
    expect person_in(tab, "[data-car='{car}'] .boarding") == company(model, exchange.boarded)
  }
}

fn expect_every_preview(tab: BrowserTab, model: Model) {
  for branch in Branch.all {
    tab.click(branch.label)
    expect_markers(tab, model, branch)
    for strength in 1..=8 {
      tab.click("Strength {strength}")
      expect_preview(tab, model, Launch { strength, branch })
    }
  }
}

test "each morning is previewed and drawn as the model plays it, from start to finish" {
  set_time_limit(300s)
  number = each(0..mornings.all.size)
  morning = mornings.all[number]
  var model = Model(morning)
  tab = open_game()
  pick_morning(tab, morning.title)
  for id, trip in morning.trips {
    expect tab.texts(css("{at_room(model, trip.1)} .workplace text")) == [company(model, id)]
  }

  // Trying all sixteen choices at every stop is slow, so that's done once for each track.
  is_new_track = mornings.all[..number].all(earlier => earlier.line.name != morning.line.name)
  solution = solver.solve(morning.start()) else panic("no solution")
  for launch in solution {
    expect_standing(tab, model)
    if is_new_track { expect_every_preview(tab, model) }
    driver.aim(tab, written(launch))
    expect_preview(tab, model, launch)
    tab.click("Launch")
    exchanges = model.launch(launch)
    expect_doors_open(tab, model, exchanges)
    wait(2s)
  }

  expect_standing(tab, model)
  expect model.at_work == morning.trips.size and tab.is_visible("A perfect commute!")
}
