// The rails, and the signs on the hills.
import icons { Icon }
import ./circuit { Branch }
import ./line { Line, ground }

pub view Track(line: Line, chosen: Branch) {
  // The chosen branch is drawn last, so that it's on top where the two meet.
  for branch in Branch.all.sorted_by(branch => branch == chosen) {
    <g class="branch {branch.name}" class.closed={branch != chosen}>
      <Rails path={line.path(line.branch_route(branch))}/>
    </g>
  }
  <g class="main-line"><Rails path={line.path(line.main_route())}/></g>
}

pub view Supports(line: Line) {
  <Trestles line={line} route={line.main_route()}/>
  for branch in Branch.all {
    <Trestles line={line} route={line.branch_route(branch)}/>
  }
}

view Rails(path: Str) {
  <path class="edge" d={path}/>
  <path class="rails" d={path}/>
  <path class="bed" d={path}/>
  <path class="ties" d={path}/>
}

view Trestles(line: Line, route: [Int]) {
  for i in 1..route.size {
    top = line.pose(route, F64(i) - 0.5).at
    <path class="rungs" d="M {top.svg()} V {ground}"/>
    <path class="posts" d="M {top.svg()} m -5 0 V {ground} M {top.svg()} m 5 0 V {ground}"/>
  }
}

const arrow = "M -20 -16 h 26 l 17 16 l -17 16 h -26 l 9 -16 Z"

fn arrow_place(line: Line, branch: Branch) -> Text {
  pose = line.pose(line.branch_route(branch), 0.48)
  "translate({pose.at.svg()}) rotate({pose.heading})"
}

// An arrow just past the junction, which points along the chosen branch.
pub view Switch(line: Line, chosen: Branch, on.switch) {
  <g class="points" role="presentation" on.click={on.switch()}>
    <title>"The junction is set to {chosen.label}. Click to switch it."</title>
    // A click moves the arrow, so a second one has to work where it was.
    for branch in Branch.all {
      <path class="reach" d={arrow} transform={arrow_place(line, branch)}/>
    }
    <g class="switch {chosen.name}" transform={arrow_place(line, chosen)}>
      <path class="plate" d={arrow}/>
      <path d="M 0 -7 l 7 7 l -7 7"/>
    </g>
  </g>
}

pub view HillSigns(line: Line) {
  for hill in line.circuit.hills key hill.foot {
    <g class="hill" transform="translate({line.crest(hill).svg()})">
      <title>"This hill needs strength {hill.needs} or more"</title>
      <path d="M 0 -8 v -36"/>
      <rect x="-32" y="-74" width="64" height="32" rx="8"/>
      <g transform="translate(-27 -68) scale(0.8)"><Icon name={icons.mountain}/></g>
      <text x="11" y="-51">"{hill.needs}+"</text>
    </g>
  }
}
