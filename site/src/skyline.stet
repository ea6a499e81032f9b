// The buildings, which are worked out from where a line's offices are.
import random
import ./line { Line, room_height, room_width }

pub type Roof = flat | stepped | spire | slanted | tank

pub data Tower { left: F64, right: F64, top: F64, roof: Roof }

const wall = 8.0

// Offices that are nearly in a column share a tower. The tallest come first, so that the lower
// ones are drawn in front of them.
pub fn office_towers(line: Line) -> List<Tower> {
  var towers = List<Tower>()
  for halt in line.halts.sorted_by(halt => halt.room.y.to_int_clamped()) {
    left = halt.room.x - room_width / 2.0 - wall
    right = halt.room.x + room_width / 2.0 + wall
    shared = towers.find_where(tower => max(tower.right, right) - min(tower.left, left) < 150.0)
    if shared is some(i) {
      towers[i].left = min(towers[i].left, left)
      towers[i].right = max(towers[i].right, right)
    } else {
      top = halt.room.y - room_height / 2.0 - 14.0 - F64(towers.size % 3) * halt.room.y / 14.0
      towers.push(Tower { left, right, top, roof: Roof.all[(towers.size + 1) % Roof.all.size] })
    }
  }

  towers
}

// A row of far buildings. It runs well past the picture, to fill a wide window.
pub fn distant_towers(seed: Int, highest: F64) -> List<Tower> {
  var dice = random.new(seed), towers = List<Tower>(), left = -900.0
  while left < line.width + 900.0 {
    right = left + 46.0 + 50.0 * dice.float()
    roof = Roof.all[dice.below(Roof.all.size)]
    towers.push(Tower { left, right, top: highest + 170.0 * dice.float(), roof })
    left = right + 14.0 * dice.float()
  }

  towers
}

// The outline, as an SVG path.
pub fn Tower.outline(self) -> Text {
  (left, right, top) = (@left.round(), @right.round(), @top.round())
  middle = (left + right) / 2.0
  roof = match @roof {
    :flat => "h 12 v -7 h 20 v 7"
    :stepped => "h 10 v -12 h 10 v -10 H {right - 20.0} v 10 h 10 v 12"
    :spire => "H {middle - 18.0} v -10 l 16 -14 l 2 -30 l 2 30 l 16 14 v 10"
    :slanted => "L {right} {top - 24.0} V {top}"
    :tank => "h 14 v -6 h -3 v -15 l 12 -8 l 12 8 v 15 h -3 v 6"
  }

  "M {left} {line.ground} V {top} {roof} H {right} V {line.ground} Z"
}
