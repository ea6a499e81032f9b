// Which part of the city a frame shows. A frame's size is in pixels, and the rest is in the
// picture's units.
import extra/zoomable/zoom { Zoom }
import ./line { Line, gap }
import ./point { Point }
import ./ride { Ride }

// On a phone, the logos are easy to read at this scale.
const phone_scale = 2.0

// A car's office, that office's tags, and the sign of a hill that it's on are all this near it.
const surroundings = 150.0

data Area { left: F64, top: F64, right: F64, bottom: F64 }

// What each thing covers, round the point where it's drawn, with a little to spare.
const outlined_car = Area { left: -36.0, top: -46.0, right: 36.0, bottom: 38.0 }
const lead_car = Area { left: -82.0, top: -82.0, right: 82.0, bottom: 82.0 }
const room = Area { left: -56.0, top: -40.0, right: 56.0, bottom: 40.0 }
const tags = Area { left: -56.0, top: -17.0, right: 56.0, bottom: 17.0 }
const hill_sign = Area { left: -38.0, top: -80.0, right: 38.0, bottom: 26.0 }

fn Area.at(self, place: Point) -> Area {
  Area {
    left: place.x + @left,
    top: place.y + @top,
    right: place.x + @right,
    bottom: place.y + @bottom,
  }
}

fn around(areas: [Area]) -> Area {
  var whole = areas[0]
  for area in areas {
    whole.left = min(whole.left, area.left)
    whole.top = min(whole.top, area.top)
    whole.right = max(whole.right, area.right)
    whole.bottom = max(whole.bottom, area.bottom)
  }

  whole
}

fn around_stop(line: Line, offices: [Int]) -> Area {
  around(offices.map(office => {
    halt = line.halts[office]
    around([outlined_car.at(halt.at), room.at(halt.room), tags.at(halt.room + halt.to_tags())])
  }))
}

fn car_at(line: Line, ride: Ride, car: Int, distance: F64) -> Point {
  line.pose(ride.route, ride.place_of(car, distance)).at
}

// Where the train's first and last cars are, the stop or stall that it's bound for, and how much
// track is left before it gets there.
pub type Subject { lead: Point, tail: Point, goal: Area, track_left: F64 }

// The outline of the train, where a ride would stop or stall.
pub fn Subject.outlined(line: Line, ride: Ride) -> Subject {
  cars = List.filled_by(ride.cars, car => car_at(line, ride, car, ride.reach()))
  goal = match ride.outcome {
    :stops(_) => around_stop(line, ride.doors.map(door => door.office))
    :rolls_back(hill) =>
      around(cars.map(car => outlined_car.at(car)) + [hill_sign.at(line.crest(hill))])
  }

  Subject { lead: cars[0], tail: cars[ride.cars - 1], goal, track_left: 0.0 }
}

// The train itself, once it has gone `distance` gaps. Its nose reaches further than the outline.
pub fn Subject.riding(line: Line, ride: Ride, distance: F64) -> Subject {
  outline = Subject.outlined(line, ride)
  Subject {
    lead: car_at(line, ride, 0, distance),
    tail: car_at(line, ride, ride.cars - 1, distance),
    goal: around([outline.goal, lead_car.at(outline.lead)]),
    track_left: (ride.reach() - distance) * gap,
  }
}

// A train that's going nowhere. `offices` are those beside it, from the lead car back.
pub fn Subject.parked(line: Line, offices: [Int]) -> Subject {
  Subject {
    lead: line.halts[offices[0]].at,
    tail: line.halts[offices[offices.size - 1]].at,
    goal: around_stop(line, offices),
    track_left: 0.0,
  }
}

// Follows the train at a scale that the player chose.
pub fn following(subject: Subject, scale: F64, frame: Point) -> Zoom {
  centered_on(middle_for(subject, shown_at(scale, frame)), scale, frame)
}

// Follows the train on a phone, zoomed out just enough to show all of its goal. The frame moves
// over as the train draws near, so that it has nowhere to jump when the doors open.
pub fn fitting(subject: Subject, frame: Point) -> Zoom {
  (goal, whole) = (subject.goal, shown_at(1.0, frame))
  tightest = min(whole.x / (goal.right - goal.left), whole.y / (goal.bottom - goal.top))
  scale = min(tightest, phone_scale)
  shown = shown_at(scale, frame)
  middle = middle_for(subject, shown)
  reach = shown / 2.0 + subject.track_left
  x = min(max(middle.x, goal.right - reach.x), goal.left + reach.x)
  y = min(max(middle.y, goal.bottom - reach.y), goal.top + reach.y)
  centered_on(Point { x, y }, scale, frame)
}

// How much of the picture a frame has room for.
fn shown_at(scale: F64, frame: Point) -> Point {
  frame / (scale * min(frame.x / line.width, frame.y / line.height))
}

// Puts the train as near the frame's middle as it can go without losing the lead car's
// surroundings, or showing past the picture's edge.
fn middle_for(subject: Subject, shown: Point) -> Point {
  Point {
    x: along_axis(subject.lead.x, subject.tail.x, shown.x, line.width),
    y: along_axis(subject.lead.y, subject.tail.y, shown.y, line.height),
  }
}

fn along_axis(lead: F64, tail: F64, shown: F64, whole: F64) -> F64 {
  if not (shown < whole) { return whole / 2.0 }  // A frame with no size makes `shown` NaN.
  slack = max(shown / 2.0 - surroundings, 0.0)
  middle = ((lead + tail) / 2.0).clamp(lead - slack, lead + slack)
  middle.clamp(shown / 2.0, whole - shown / 2.0)
}

// A Zoom goes by shares of the <svg>. That's as wide as the frame, with the city in its middle.
fn centered_on(middle: Point, scale: F64, frame: Point) -> Zoom {
  x = 0.5 + (middle.x - line.width / 2.0) / shown_at(1.0, frame).x
  Zoom(scale: scale, x: x, y: middle.y / line.height)
}
