// What the frame shows by itself, when nobody has zoomed.
import json
import test_tabs { BoundingBox, BrowserTab, css, open_blank_tab, wait }
import ./circuit { Branch, Launch }
import ./driver { Device, forecast, is_in_frame, is_inside, open_on, pick_morning }
import ./model { Model }
import ./mornings
import ./notation { written }
import ./solver
import ./record { Record }
import ./line

with test_tabs

test "on a laptop, the whole city stays in view" {
  tab = open_blank_tab()
  tab.resize(1280, 720)
  tab.visit("/")
  tab.click("Strength 4")
  wait(1s)
  (frame, city) = (tab.bounding_box(css("#stage")), tab.bounding_box(css(".scene")))
  expect city.y.is_near(frame.y, 1.0) and city.height.is_near(frame.height, 1.0)
}

const phones: List<(Int, Int)> = [(320, 568), (360, 640), (390, 800), (568, 320)]

test "a phone shows the whole of Rush Hour's first stop" {
  set_time_limit(120s)
  (width, height) = phones[each(0..phones.size)]
  tab = open_on(Device { width, height })
  pick_morning(tab, "Rush Hour")
  tab.click("Strength 6")
  wait(1s)
  expect forecast(tab)
    == "At this stop, 1 rider steps out, 2 workers board, 2 find their cars full."
  expect tab.texts(css(".tag")).sorted() == ["FULL", "FULL", "IN", "IN", "OUT"]
  expect tab.count(css(".ghost-car")) == 7 and tab.count(css(".stop")) == 7
  expect is_in_frame(tab, css(".ghost-car, .stop"))
}

test "a phone shows all of Rush Hour's train stalling at its hill" {
  set_time_limit(120s)
  (width, height) = phones[each(0..phones.size)]
  tab = open_on(Device { width, height })
  tab.set_reduced_motion(each(true, false))
  pick_morning(tab, "Rush Hour")
  tab.click("Strength 5")
  wait(1200ms)
  expect is_in_frame(tab, css(".turn-back")) and is_in_frame(tab, css(".hill", text: "6+"))
  expect tab.count(css(".ghost-car")) == 7 and is_in_frame(tab, css(".ghost-car"))
}

test "Rush Hour looks the same on a phone that's been turned upright as on one that began so" {
  set_time_limit(120s)
  pictures = [(844, 390), (390, 844)].map(((width, height)) => {
    tab = open_on(Device { width, height })
    pick_morning(tab, "Rush Hour")
    tab.click("Strength 6")
    tab.resize(390, 844)
    wait(1s)
    tab.bounding_box(css(".scene"))
  })

  expect pictures[0] == pictures[1]
}

// The box round everything that matches.
fn box_around(tab: BrowserTab, selector: Str) -> BoundingBox {
  boxes = tab.bounding_boxes(css(selector))
  var left = boxes[0].x, right = boxes[0].x, top = boxes[0].y, bottom = boxes[0].y
  for box in boxes {
    (left, right) = (min(left, box.x), max(right, box.x + box.width))
    (top, bottom) = (min(top, box.y), max(bottom, box.y + box.height))
  }

  BoundingBox { x: left, y: top, width: right - left, height: bottom - top }
}

// The whole outline shows, along with its offices and tags, or the hill that turns it back.
pub fn expect_preview_in_frame(tab: BrowserTab, model: Model, launch: Launch) {
  var selector = ".ghost-car, .stop, .turn-back"
  if model.hill_in_the_way(launch) is some(hill) {
    sign = ".hill[transform='translate({model.morning.line.crest(hill).svg()})']"
    expect tab.count(css(sign)) == 1
    selector.add(", {sign}")
  }

  wait(100ms)
  [frame, city] = tab.bounding_boxes(css("#stage, .scene")) else panic("there's one of each")
  preview = box_around(tab, selector)
  expect is_inside(preview, frame)

  // The city is at twice its size, or else there's less room to spare than one car takes.
  spare = min(frame.width - preview.width, frame.height - preview.height)
  car = 58.0 * min(city.width / line.width, city.height / line.height)
  expect city.width.is_near(2.0 * frame.width, 0.1) or spare < car
}

// The page opens at the first morning that has no result.
fn reload_at(tab: BrowserTab, number: Int) {
  record = Record { best: Map.of(mornings.all[..number], morning => (morning.title, morning.par)) }
  tab.store(:local, "office-roller-coaster", json.encode(record))
  tab.reload()
}

test "on a small phone, either way up, the whole of every preview is in view all the way round" {
  set_time_limit(300s)

  // These mornings have the longest train on each track.
  number = each(2, 5, 8, 11)
  var model = Model(mornings.all[number])
  tab = open_on(Device { width: 320, height: 568 })
  reload_at(tab, number)
  expect_preview_in_frame(tab, model, Launch { strength: 1, branch: :express })
  for branch in Branch.all {
    tab.click(branch.label)
    for _ in 0..model.morning.line.circuit.lap(branch).ceil_div(8) {
      for strength in 1..=8 {
        tab.press("{strength}")
        expect_preview_in_frame(tab, model, Launch { strength, branch })
      }

      for (width, height) in [(568, 320), (320, 568)] {
        tab.resize(width, height)
        expect_preview_in_frame(tab, model, Launch { strength: 8, branch })
      }

      tab.press("l")
      _ = model.launch(Launch { strength: 8, branch })
      wait(100ms)
      expect is_in_frame(tab, css(".train.open [data-car='0'], .train.open .seat"))
      wait(2s)
    }
  }
}

test "each preview on the way to par is whole, and as large as it can be, on phones of each shape" {
  set_time_limit(300s)
  number = each(0..mornings.all.size)
  var model = Model(mornings.all[number])
  tab = open_on(Device { width: 844, height: 390 })
  reload_at(tab, number)
  solution = solver.solve(model.morning.start()) else panic("no solution")
  for launch in solution {
    driver.aim(tab, written(launch))
    for (width, height) in [(360, 640), (390, 800), (568, 320), (844, 390)] {
      tab.resize(width, height)
      expect_preview_in_frame(tab, model, launch)
    }

    tab.press("l")
    _ = model.launch(launch)
    wait(2s)
  }
}
