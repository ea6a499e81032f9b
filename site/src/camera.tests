import extra/zoomable/zoom { Extent, drawn_at }
import ./circuit { Branch, Launch }
import ./morning { Morning }
import ./mornings

// Every launch, from everywhere that the train can stand.
fn every_ride(morning: Morning) -> List<Ride> {
  var rides = List<Ride>(), seen = Set<List<Int>>(), waiting = List.filled(1, morning.start())
  while waiting.pop() is some(commute) {
    if seen.has(commute.beside()) { continue }
    seen.add(commute.beside())
    for branch in Branch.all {
      for strength in 1..=8 {
        rides.push(Ride(commute, Launch { strength, branch }))
        waiting.push(commute.after(Launch { strength, branch }))
      }
    }
  }

  rides
}

// Whether Zoomable draws all that's within `across` and `down` of a place inside the frame.
fn shows(view: Zoom, frame: Point, place: Point, across: F64, down: F64) -> Bool {
  unit = min(frame.x / line.width, frame.y / line.height)
  margin = (frame.x - unit * line.width) / 2.0
  [-1.0, 1.0].all(side => {
    corner = place + Point { x: across, y: down } * side
    x = drawn_at((margin + unit * corner.x) / frame.x, view.x, view.scale, Extent(frame.x, frame.x))
    y = drawn_at(corner.y / line.height, view.y, view.scale, Extent(frame.y, unit * line.height))
    0.0 <= x <= frame.x and 0.0 <= y <= frame.y
  })
}

const frames = [300.0, 390.0, 599.0, 980.0].flat_map(x => {
  [100.0, 170.0, 240.0, 320.0, 700.0].map(y => Point { x, y })
})

test "every stop and stall of every morning fits a frame of any shape" {
  set_time_limit(120s)
  morning = mornings.all[each(0..mornings.all.size)]
  for ride in every_ride(morning) {
    subject = Subject.outlined(morning.line, ride)
    for frame in frames {
      view = fitting(subject, frame)
      for car in 0..ride.cars {
        pose = morning.line.pose(ride.route, ride.place_of(car, ride.reach()))
        expect shows(view, frame, pose.at, 31.0, 31.0)
      }

      for door in ride.doors {
        halt = morning.line.halts[door.office]
        expect shows(view, frame, halt.room, 52.0, 36.0)
        expect shows(view, frame, halt.room + halt.to_tags(), 50.0, 13.0)
      }

      if ride.outcome is :rolls_back(hill) {
        expect shows(view, frame, morning.line.crest(hill) - Point { y: 58.0 }, 34.0, 18.0)
      }
    }
  }
}

test "the lead car stays in view all through every ride, fitted or zoomed by hand" {
  set_time_limit(120s)
  morning = mornings.all[each(0..mornings.all.size)]
  for ride in every_ride(morning) {
    for step in 0..=12 {
      distance = ride.reach() * F64(step) / 12.0
      subject = Subject.riding(morning.line, ride, distance)
      lead = morning.line.pose(ride.route, ride.place_of(0, distance)).at
      for frame in frames {
        expect shows(fitting(subject, frame), frame, lead, 31.0, 31.0)
        for scale in [1.0, 2.0, 4.0] {
          expect shows(following(subject, scale, frame), frame, lead, 31.0, 31.0)
        }
      }
    }
  }
}

test "a frame with no size doesn't lose the picture" {
  morning = mornings.all[0]
  subject = Subject.parked(morning.line, morning.start().beside())
  frame = Point { x: each(0.0, 300.0), y: each(0.0, 300.0) }
  expect 1.0 <= fitting(subject, frame).scale <= 2.0
  expect following(subject, 3.0, frame).scale == 3.0
}
