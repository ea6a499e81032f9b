import test_tabs { BrowserTab, css, wait }
import ./driver { car_position, forecast, halt_position, launch, open_game, score }
import ./lines
import ./mornings
import ./notation { written }
import ./solver
import ./point { Point }

with test_tabs

// Where the ghost's lead car is in the picture.
fn ghost_lead(tab: BrowserTab) -> Point { driver.to_point(driver.ghost_position(tab, 0)) }

test "the preview shows where each car would stop, and who would get on and off" {
  tab = open_game()
  expect forecast(tab) == "At this stop, nobody gets on or off."
  tab.click("Strength 3")
  expect forecast(tab) == "At this stop, 1 finds the car full."
  expect tab.texts(css(".stop[data-office='9'] text")) == ["FULL"]

  tab.click(css(".marker", text: "4"))
  expect forecast(tab) == "At this stop, 3 riders step out, 2 workers board."
  for car, (office, tags) in [(10, "OUT IN"), (9, "IN"), (8, "OUT"), (7, "OUT")] {
    expect tab.attribute(css(".ghost [data-car='{car}']"), "transform") == halt_position(office)
    expect tab.texts(css(".stop[data-office='{office}'] text")).join(" ") == tags
  }

  expect score(tab) == ["0 of 5", "0", "2"]
}

test "a strength that's too weak is marked before it's picked, on the hilly branch only" {
  tab = open_game()
  launch(tab, "7E")
  expect tab.count(css(".weak")) == 0
  tab.click("Scenic")
  expect tab.texts(css("button.weak")) == ["4"] and tab.texts(css(".marker.weak")) == ["4"]
}

test "a weak launch is shown climbing and rolling back, while the train stays put" {
  tab = open_game()
  launch(tab, "7S")
  tab.click("Strength 4")
  expect forecast(tab) == "Too weak: it would roll back. That hill needs strength 5 or more."
  expect tab.is_visible("Try anyway") and tab.count(css(".stop")) == 0
  wait(1200ms)

  // It stalls between the hill's foot and its crest, which is halfway to the next halt.
  (foot, beyond) = (lines.old_town.halts[20].at, lines.old_town.halts[21].at)
  expect ghost_lead(tab).y < 140.0 and foot.x < ghost_lead(tab).x < (foot.x + beyond.x) / 2.0
  wait(1200ms)
  expect ghost_lead(tab).y > 350.0
  expect car_position(tab, 0) == halt_position(13)
}

test "clicking the junction's arrow switches the branch" {
  tab = open_game()
  tab.click("Strength 8")
  for (office, closed) in [(18, "express"), (14, "scenic")] {
    tab.click(css(".switch"))
    expect tab.count(css(".closed")) == 1 and tab.count(css(".closed.{closed}")) == 1
    expect tab.texts(css("[transform='{halt_position(office)}'] > .marker")) == ["8"]
    expect tab.attribute(css(".ghost [data-car='0']"), "transform") == halt_position(office)
  }
}

test "a standing car gives way to an outline only where another car would stop" {
  tab = open_game()
  tab.click("Strength 3")
  expect tab.count(css(".covered")) == 1 and tab.count(css(".covered[data-car='0']")) == 1
  expect driver.ghost_position(tab, 3) == car_position(tab, 0)
  expect tab.count(css(".gangway.next")) == 4
}

test "the first screen shows all four cars, all four outlines, and who is in each" {
  set_time_limit(120s)
  (width, height) = each((1366, 768), (390, 800))
  tab = open_game(has_touch: width < height)
  tab.resize(width, height)
  wait(1s)
  stage = tab.bounding_box(css("#stage"))
  for (parts, count) in [(".car .seat", 4), (".ghost-car > rect", 4), (".ghost .logo", 3)] {
    expect tab.bounding_boxes(css(parts)).count(box => driver.is_inside(box, stage)) == count
  }

  filled = tab.bounding_box(css(".ghost-car:not(.over-car) > rect"))
  expect not tab.bounding_boxes(css(".car .seat")).any(seat => seat.overlaps(filled))
  for (office, company) in [(7, "Smitten"), (5, "Ahoy"), (4, "Volt")] {
    person = css("[transform='{halt_position(office)}'] .person")
    expect tab.count(person) == 1 and tab.attribute(person, "data-company") == company
  }
}

test "the junction's arrow can be clicked when the train has stopped right before it" {
  tab = open_game()
  launch(tab, "7E")
  expect tab.bounding_box(css(".switch")).overlaps(tab.bounding_box(css(".car[data-car='0']")))
  tab.click(css(".switch"))
  expect tab.attribute("Scenic", "aria-pressed") == "true"
}

test "where two wait and only one can board, the other is tagged FULL" {
  tab = open_game()
  driver.pick_morning(tab, "In the Loop")
  tab.click("Strength 7")
  expect forecast(tab) == "At this stop, 2 workers board, 2 find their cars full."
  expect tab.texts(css(".stop[data-office='9'] text")) == ["FULL"]
  expect tab.texts(css(".stop[data-office='11'] text")) == ["IN", "FULL"]
}

// Every outline is as large as a cabin, and neither it nor its rider covers anything to be read.
fn expect_clear_outlines(tab: BrowserTab) {
  cabin = tab.bounding_box(css(".car[data-car='0'] .seat"))
  for outline in tab.bounding_boxes(css(".ghost-car > rect")) { expect outline.width > cabin.width }
  read = tab.bounding_boxes(css(".desk, .room .logo, .train .logo, .tag"))
  for outline in tab.bounding_boxes(css(".ghost-car > rect, .ghost .person")) {
    expect not read.any(box => box.overlaps(outline))
  }
}

test "in Rush Hour after 6 Express, strength 1 shows who ends up where, and covers nothing" {
  set_time_limit(120s)
  tab = driver.open_rush_hour()
  tab.set_reduced_motion(true)
  launch(tab, "6E")
  tab.click("Strength 1")
  for (office, company) in [(9, "Volt"), (10, "Ahoy"), (12, "Smitten"), (14, "Encore")] {
    person = css("[transform='{halt_position(office, line: lines.crosstown)}'] .person")
    expect tab.count(person) == 1 and tab.attribute(person, "data-company") == company
  }

  expect_clear_outlines(tab)
}

test "on the way to par in each morning, the shortest hop's outlines cover no desk, logo or tag" {
  set_time_limit(300s)
  morning = mornings.all[each(0..mornings.all.size)]
  tab = open_game()
  tab.set_reduced_motion(true)
  driver.pick_morning(tab, morning.title)
  for next in solver.solve(morning.start()) else panic("no solution") {
    tab.press("1")
    if tab.count(css(".rolling-back")) == 0 { expect_clear_outlines(tab) }
    driver.aim(tab, written(next))
    expect_clear_outlines(tab)
    tab.press("p")
  }
}
