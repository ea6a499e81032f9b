// The picture's layers, from back to front.
import ./aiming
import ./city
import ./game
import ./line
import ./offices
import ./phase
import ./preview
import ./track
import ./train { Train }

// `on.press_control` is called as a pointer comes down on the junction's arrow or a numbered halt.
pub view Scene(on.press_control) {
  // The junction isn't switched under a moving train.
  live branch = if phase.rolling is some(ride) { ride.launch.branch } else { aiming.choice.branch }

  <svg
    class="scene"
    viewBox="0 0 {line.width} {line.height}"
    role="img"
    aria-label={if aiming.is_planning { "The city, as planned" } else { "The city" }}
  >
    <city.Sky daylight={F64(aiming.pictured.delivered()) / F64(aiming.pictured.workers.size)}/>
    <city.Towers line={game.morning.line}/>
    if aiming.is_planning { <city.Blueprint/> }
    <track.Supports line={game.morning.line}/>
    <offices.Gangways/>
    <track.Track line={game.morning.line} chosen={@branch}/>
    <track.HillSigns line={game.morning.line}/>
    <offices.Offices/>
    <Train/>
    <g on.pointerdown={on.press_control()}>
      <track.Switch line={game.morning.line} chosen={@branch} on.switch={aiming.switch_branch()}/>
      if aiming.has_preview { <preview.Preview/> }
    </g>
  </svg>
}
