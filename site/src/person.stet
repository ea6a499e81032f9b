import icons { Icon }
import ./company { Company }

const skins: List<Literal> = ["#f8d2b0", "#a5683f", "#e6b088", "#7c4a2d", "#cf9362"]

const hair_colors: List<Literal> = [
  "#3a2418", "#1d1a24", "#c9622b", "#1d1a24", "#e8c268", "#d5d5e0",
]

const hairstyles: List<Text> = [
  "M -9.5 -22 a 9.5 10 0 0 1 19 0 q -4 -1 -6 -6 q -4 5 -13 6 Z",
  "M -9.5 -23 a 9.5 9 0 0 1 19 0 q -9 -8 -19 0 Z M 5 -31 a 4 4 0 1 1 3 4 Z",
  "M -11 -14 v -8 a 11 10.5 0 0 1 22 0 v 8 h -3 v -9 q -6 0 -8 -5 q -2 5 -8 5 v 9 Z",
  "M -9 -21 a 4 4 0 0 1 1 -8 a 5 5 0 0 1 8 -3 a 5 5 0 0 1 8 3 a 4 4 0 0 1 1 8 q -9 -12 -18 0 Z",
]

// A worker, drawn round the logo on their chest. `id` picks their looks.
pub view Person(id: Int, company: Company, is_cheering: Bool = false) {
  <g class="person" class.cheering={is_cheering} data-company={company.label}>
    <path class="legs" d="M -5 10 v 12 h -3 M 5 10 v 12 h 3"/>
    for side in [-1, 1] {
      <g transform="scale({side} 1) translate(11 -6)">
        <g class="arm">
          <rect x="-3" y="-2" width="6" height="17" rx="3" fill={company.color}/>
          <circle cy="16" r="3.5" fill={skins[id % skins.size]}/>
        </g>
      </g>
    }
    <rect x="-14" y="-14" width="28" height="28" rx="10" fill={company.color}/>
    <Logo company={company} size={19.0}/>
    <circle cy="-22" r="9" fill={skins[id % skins.size]}/>
    <path
      class="hair"
      d={hairstyles[id % hairstyles.size]}
      fill={hair_colors[id % hair_colors.size]}
    />
    <path class="eyes" d="M -3.2 -22 v 0.5 M 3.2 -22 v 0.5"/>
    <ellipse class="mouth" cy="-17.5" rx="2" ry={if is_cheering { 2.4 } else { 0.8 }}/>
  </g>
}

pub view Logo(company: Company, size: F64) {
  <g class="logo" transform="scale({size / 24.0}) translate(-12 -12)">
    <Icon name={company.logo}/>
  </g>
}
