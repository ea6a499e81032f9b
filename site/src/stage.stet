// The frame round the picture. When it's zoomed in, it follows the action.
import page
import viewport
import extra/zoomable { Zoom, Zoomable }
import ./aiming
import ./camera { Subject }
import ./game
import ./motion
import ./phase
import ./picking
import ./point { Point }
import ./scene { Scene }

// On a phone, either way up, the whole city is too small to read the logos.
live is_phone = viewport.width < 600 or (viewport.width <= 980 and viewport.height <= 480)

pub view Stage() {
  var zoom = Zoom()

  // Zoomable doesn't say when the player changes the zoom, so that's found by comparing with this.
  var last_zoom = Zoom()
  var is_zoomed_by_hand = false

  // A finger can move the picture, and still be near enough for the browser to call it a tap.
  var has_moved_since_press = false

  // How many of the lifts to come could end a double click that has a press on a control in it.
  var lifts_to_ignore = 0

  live subject = if aiming.has_preview {
    Subject.outlined(game.morning.line, aiming.preview)
  } else if phase.is_standing {
    Subject.parked(game.morning.line, aiming.pictured.beside())
  } else {
    Subject.riding(game.morning.line, motion.ride, motion.distance)
  }

  fn show(next: Zoom) {
    @zoom = next
    @last_zoom = next
  }

  // Zoomable has to hear a press on a control, which may begin a drag or a pinch. So when it takes
  // one for half of a double click, its zoom is put back before anything is drawn.
  fn after_lift() {
    if @lifts_to_ignore == 0 { return }
    if @lifts_to_ignore == 2 { hold_still() }
    @lifts_to_ignore -= 1
    @zoom = @last_zoom
  }

  // At the picture's edge, Zoomable lets an arrow go by, to set the strength or scroll the page.
  fn keep_arrows(key: KeyEvent) {
    is_arrow = key.key.starts_with("Arrow") and not (key.alt or key.ctrl or key.meta)
    if is_arrow
        and @zoom.scale > 1.0
        and not Window.find(".zoomable-frame:focus", "id").is_empty() {
      key.stop_propagation()
      key.prevent_default()
    }
  }

  // Keeps a control under the finger for as long as a second tap may be on its way.
  action hold_still() {
    restart if running

    await sleep(400ms)
  }

  task notice_zooming {
    restart on @zoom

    if @zoom.scale != @last_zoom.scale { @is_zoomed_by_hand = true }
    if @zoom != @last_zoom { @has_moved_since_press = true }
    @last_zoom = @zoom
  }

  task forget_zooming {
    restart on picking.picks

    @is_zoomed_by_hand = false
  }

  task follow {
    restart on @subject, @is_phone, picking.picks

    if not @is_zoomed_by_hand and not @is_phone {
      show(Zoom())
      return
    }

    await until not hold_still.running

    // The frame isn't there until the page is drawn, and it changes when a phone is turned.
    await page.watch_rect("#stage", rect => {
      box = rect else return
      frame = Point { x: box.width, y: box.height }
      if @is_zoomed_by_hand {
        show(camera.following(@subject, @zoom.scale, frame))
      } else {
        show(camera.fitting(@subject, frame))
      }
    })
  }

  <div
    id="stage"
    on.pointerdown={@has_moved_since_press = false}
    on.pointerup={after_lift()}
    on.touchend={if @has_moved_since_press { event.prevent_default() }}
    on.keydown={keep_arrows(event)}
  >
    <Zoomable label="The city" zoom={edit @zoom} most={4.0} fills={true}>
      <Scene on.press_control={@lifts_to_ignore = 2}/>
    </Zoomable>
    if phase.doors_open is some(ride) and ride.served() >= 3 {
      <p class="cheer">"{ride.served()} at once!"</p>
    }
  </div>
}
