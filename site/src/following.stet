// When the picture is zoomed in, it follows the action.
import page
import viewport
import extra/zoomable { Zoom }
import ./aiming
import ./camera { Subject }
import ./game
import ./motion
import ./phase
import ./picking
import ./point { Point }
import ./zooming

// On a phone, either way up, the whole city is too small to read the logos.
live is_phone = viewport.width < 600 or (viewport.width <= 980 and viewport.height <= 480)

live subject = if aiming.has_preview {
  Subject.outlined(game.morning.line, aiming.preview)
} else if phase.is_standing {
  Subject.parked(game.morning.line, aiming.pictured.beside())
} else {
  Subject.riding(game.morning.line, motion.ride, motion.distance)
}

pub action pause(time: Duration) {
  restart if running

  await sleep(time)
}

// This draws nothing, and only moves the picture in #stage.
pub view Following() {
  task follow {
    restart on @subject, @is_phone, picking.picks

    if not zooming.is_by_hand and not @is_phone {
      zooming.show(Zoom())
      return
    }

    await until not pause.running

    // The frame isn't there until the page is drawn, and it changes when a phone is turned.
    await page.watch_rect("#stage", rect => {
      box = rect else return
      frame = Point { x: box.width, y: box.height }
      if zooming.is_by_hand {
        zooming.show(camera.following(@subject, zooming.scale, frame))
      } else {
        zooming.show(camera.fitting(@subject, frame))
      }
    })
  }
}
