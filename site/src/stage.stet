// The picture, in its frame.
import ./following { Following }
import ./gestures
import ./phase
import ./scene { Scene }
import ./zooming { Frame }

pub view Stage() {
  <div
    id="stage"
    on.pointerdown={gestures.press()}
    on.pointerup={gestures.lift()}
    on.touchend={if gestures.has_slid() { event.prevent_default() }}
    on.keydown={gestures.keep_arrows(event)}
  >
    <Frame><Scene on.press_control={gestures.press_control()}/></Frame>
    <Following/>
    if phase.arrived is some(ride) and ride.served() >= 3 {
      <p class="cheer">"{ride.served()} at once!"</p>
    }
  </div>
}
