import ./circuit { Position }
import ./lines
import ./mornings

const all_lines: List<Line> = [lines.old_town, lines.twin_peaks, lines.the_loop, lines.crosstown]

// The length of track between two cars, of which the rear one is `from` gaps along the route.
fn spacing(line: Line, route: [Int], from: F64) -> F64 {
  var total = 0.0
  for step in 0..20 {
    here = from + F64(step) / 20.0
    total += (line.pose(route, here + 0.05).at - line.pose(route, here).at).length()
  }

  total
}

test "a branch's route runs from the junction back to the main line" {
  expect lines.old_town.branch_route(:express) == [13, 14, 15, 16, 17, 0]
  expect lines.old_town.branch_route(:scenic) == [13, 18, 19, 20, 21, 22, 23, 0]
}

test "cars are drawn the same distance apart, to 2%, all the way round" {
  line = all_lines[each(0..4)]
  expect line.halts.size == line.circuit.office_count()
  route = line.main_route() + line.branch_route(each(Branch.express, Branch.scenic))[1..] + [1]
  for quarter in 0..=(route.size - 2) * 4 {
    expect spacing(line, route, F64(quarter) / 4.0).is_near(gap, gap * 0.02)
  }
}

test "every room is inside the picture, and clear of the other rooms" {
  line = all_lines[each(0..4)]
  for i, halt in line.halts {
    expect room_width / 2.0 <= halt.room.x <= width - room_width / 2.0
    expect room_height / 2.0 <= halt.room.y <= ground - room_height / 2.0
    for other in line.halts[..i] {
      apart = other.room - halt.room
      expect apart.x.abs() > room_width or apart.y.abs() > room_height
    }
  }
}

test "each hill's crest is drawn above the halts on either side of it" {
  line = all_lines[each(0..4)]
  for hill in line.circuit.hills {
    for halt in line.halts[hill.foot..=hill.foot + 1] {
      expect line.crest(hill).y < halt.at.y and (line.crest(hill) - halt.at).length() < gap * 0.51
    }
  }
}

// Whether a car's outline, or its rider's head, comes within `across` and `down` of a place.
fn covers(halt: Halt, place: Point, across: F64, down: F64) -> Bool {
  (body, head) = (place - halt.at, place - halt.at + Point { y: 30.0 })
  (body.x.abs() < across + 30.5 and body.y.abs() < down + 30.5)
    or (head.x.abs() < across + 11.0 and head.y.abs() < down + 10.0)
}

test "no outline, at any stop, covers a room's desks or logos, or any of that stop's tags" {
  morning = mornings.all[each(0..mornings.all.size)]
  (halts, circuit, branch) =
    (morning.line.halts, morning.line.circuit, each(Branch.express, Branch.scenic))
  for along in 0..circuit.lap(branch) {
    stop = List.filled_by(
      morning.cars,
      car => halts[circuit.office_beside(Position { branch, along }, car)],
    )
    for halt in stop {
      expect not halts.any(other => covers(halt, other.room, 36.0, 27.0))
      expect not stop.any(other => covers(halt, other.room + other.to_tags(), 49.0, 12.0))
    }
  }
}
