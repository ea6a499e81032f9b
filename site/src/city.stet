// The backdrop: sky, sun and towers.
import ./line { Line, ground }
import ./skyline

const far_row = skyline.distant_towers(3, 330.0).map(tower => tower.outline()).join(" ")
const near_row = skyline.distant_towers(8, 450.0).map(tower => tower.outline()).join(" ")

// `daylight` runs from 0, at dawn, to 1.
pub view Sky(daylight: F64) {
  <defs>
    <linearGradient id="dawn" gradientUnits="userSpaceOnUse" x2="0" y2={ground}>
      <stop offset="0" stop-color="#5b5fb5"/>
      <stop offset="0.4" stop-color="#d98bb0"/>
      <stop offset="0.75" stop-color="#ffc794"/>
    </linearGradient>
    <linearGradient id="day" gradientUnits="userSpaceOnUse" x2="0" y2={ground}>
      <stop offset="0" stop-color="#58a8ee"/>
      <stop offset="0.45" stop-color="#b5defa"/>
      <stop offset="0.8" stop-color="#fff0c9"/>
    </linearGradient>
  </defs>
  <rect x="-2000" y="-2000" width="5400" height="2700" fill="url(#dawn)"/>
  <rect class="day" x="-2000" y="-2000" width="5400" height="2700" style.opacity="{daylight}"/>
  <g class="sun" style.translate="0 {-220.0 * daylight}px">
    <circle cx="1270" cy="320" r="120" opacity="0.14"/>
    <circle cx="1270" cy="320" r="84" opacity="0.25"/>
    <circle cx="1270" cy="320" r="54"/>
  </g>
  for (x, y) in [(-120, 170), (90, 90), (400, 150), (620, 50), (1040, 110), (1400, 200)] key x {
    <path
      class="cloud"
      d="M {x} {y} a 14 14 0 0 1 6 -27 h 18 a 27 27 0 0 1 50 -9 a 19 19 0 0 1 30 9 h 18 a 14 14 0 0 1 6 27 Z"
    />
  }
  <path class="far" d={far_row}/>
  <path class="near" d={near_row}/>
}

pub view Towers(line: Line) {
  <defs>
    <pattern id="windows" width="54" height="96" patternUnits="userSpaceOnUse">
      <path class="panes" d="M 5 12 h 54 M 5 36 h 54 M 5 60 h 54 M 5 84 h 54"/>
      <path class="panes lit" d="M 23 12 h 8 M 5 60 h 8"/>
    </pattern>
  </defs>
  for i, tower in skyline.office_towers(line) key i {
    // The taller towers are further off, and so paler.
    lightness = 37.0 - tower.top / 40.0 + F64(i % 2) * 3.0
    glazed = ((tower.right - tower.left - 10.0) / 18.0).floor() * 18.0
    <path class="tower" d={tower.outline()} fill="hsl({226 + i * 17 % 44} 36% {lightness}%)"/>
    <rect
      transform="translate({(tower.left + tower.right - glazed) / 2.0} {tower.top + 8.0})"
      width={glazed}
      height={ground - tower.top}
      fill="url(#windows)"
    />
    <path class="sunlit" d="M {tower.right - 2.0} {tower.top} V {ground}"/>
  }
  <rect class="street" x="-2000" y={ground} width="5400" height="2000"/>
}

// Squared paper over the backdrop, which marks all that's drawn on it as only a plan.
pub view Blueprint() {
  <defs>
    <pattern id="squares" width="50" height="50" patternUnits="userSpaceOnUse">
      <rect class="paper" width="50" height="50"/>
      <path class="ruling" d="M 0 25 h 50 M 25 0 v 50"/>
    </pattern>
  </defs>
  <rect
    class="blueprint"
    x="-2000"
    y="-2000"
    width="5400"
    height={2000.0 + ground}
    fill="url(#squares)"
  />
}
