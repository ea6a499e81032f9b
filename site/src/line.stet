// Where a circuit's track and offices are in the picture.
import ./circuit { Branch, Circuit, Hill }
import ./point { Point }

pub const width = 1360.0
pub const height = 700.0
pub const ground = 676.0
pub const room_width = 92.0
pub const room_height = 60.0

// The length of track from one halt to the next, and so from one car to the next.
pub const gap = 116.0

// The place on the track where a car stands beside an office, and the middle of that office's room.
pub data Halt { at: Point, heading: F64, room: Point, has_low_tags: Bool }

// Tags go on the side of the room that's away from the car. `is_crowded` puts them under a room
// that has another halt just above it.
pub fn Halt.new(
  x: F64,
  y: F64,
  heading: F64,
  across: F64,
  down: F64,
  is_crowded: Bool = false,
) -> Halt {
  room = Point { x: x + across, y: y + down }
  Halt { at: Point { x, y }, heading, room, has_low_tags: down > 30.0 or is_crowded }
}

// From the middle of the room to its tags.
pub fn Halt.to_tags(self) -> Point {
  Point { y: if @has_low_tags { 40.0 } else { -40.0 } }
}

// There's a halt for each office, in the circuit's order.
pub data Line { name: Text, circuit: Circuit, halts: List<Halt> }

// A place on the track, and the way that the track runs there, in degrees.
pub data Pose { at: Point, heading: F64 }

// The track between two halts is a Bézier curve, which leaves and arrives along their headings.
fn handles(from: Halt, to: Halt) -> (Point, Point) {
  reach = gap / 3.0
  (from.at + Point.toward(from.heading) * reach, to.at - Point.toward(to.heading) * reach)
}

// The pose at `distance` gaps along a route, which lists two or more offices in a row.
pub fn Line.pose(self, route: [Int], distance: F64) -> Pose {
  index = distance.floor().to_int_clamped(0, route.size - 2)
  part = distance - F64(index)
  (from, to) = (@halts[route[index]], @halts[route[index + 1]])
  (leaving, arriving) = handles(from, to)
  middle = leaving.mix(arriving, part)
  behind = from.at.mix(leaving, part).mix(middle, part)
  ahead = middle.mix(arriving.mix(to.at, part), part)
  Pose { at: behind.mix(ahead, part), heading: (ahead - behind).degrees() }
}

// A route's track, as an SVG path.
pub fn Line.path(self, route: [Int]) -> Text {
  var path = "M {@halts[route[0]].at.svg()}"
  for i in 1..route.size {
    (leaving, arriving) = handles(@halts[route[i - 1]], @halts[route[i]])
    path.add(" C {leaving.svg()} {arriving.svg()} {@halts[route[i]].at.svg()}")
  }

  path
}

pub fn Line.main_route(self) -> List<Int> { List.filled_by(@circuit.main, office => office) }

// From the junction, along a branch, to the start of the main line.
pub fn Line.branch_route(self, branch: Branch) -> List<Int> {
  List.filled_by(@circuit.length(branch) + 2, i => {
    @circuit.office_beside(circuit.Position { branch, along: i }, 1)
  })
}

pub fn Line.crest(self, hill: Hill) -> Point { @pose([hill.foot, hill.foot + 1], 0.5).at }
