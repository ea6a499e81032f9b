// The frame round the picture. When it's zoomed in, it follows the action.
import page
import extra/zoomable { Zoom, Zoomable }
import ./game
import ./line
import ./point { Point }
import ./ride { Ride }
import ./scene { Scene }

pub view Stage() {
  // On an upright phone, the whole city is too small to read the logos.
  var zoom = Zoom(scale: if Window.size().0 < 600 { 2.0 } else { 1.0 })

  live subject = match game.phase {
    :standing if game.is_aiming => middle(game.ride, game.ride.reach())
    :standing => middle(game.ride, 0.0)
    :rolling(ride) => middle(ride, ride.distance_at(game.elapsed))
    :doors_open(ride) => middle(ride, ride.reach())
  }

  task follow {
    restart on @subject

    if @zoom.scale == 1.0 { return }
    frame = page.rect("#stage") else return
    @zoom = looking_at(@subject, @zoom.scale, Point { x: frame.width, y: frame.height })
  }

  <div id="stage">
    <Zoomable label="The city" zoom={edit @zoom} most={4.0} fills={true}><Scene/></Zoomable>
    if game.phase is :doors_open(ride) and ride.served() >= 3 {
      <p class="cheer">"{ride.served()} at once!"</p>
    }
  </div>
}

// The middle of the train, once it has gone `distance` gaps.
fn middle(ride: Ride, distance: F64) -> Point {
  lead = game.morning.line.pose(ride.route, ride.place_of(0, distance))
  tail = game.morning.line.pose(ride.route, ride.place_of(ride.cars - 1, distance))
  lead.at.mix(tail.at, 0.5)
}

// Puts `subject` as near the frame's middle as it can go without showing past the picture's edge.
fn looking_at(subject: Point, scale: F64, frame: Point) -> Zoom {
  shown = frame / (scale * min(frame.x / line.width, frame.y / line.height))
  Zoom(
    scale: scale,
    x: along_axis(subject.x, shown.x, line.width),
    y: along_axis(subject.y, shown.y, line.height),
  )
}

fn along_axis(subject: F64, shown: F64, whole: F64) -> F64 {
  if shown < whole { subject.clamp(shown / 2.0, whole - shown / 2.0) / whole } else { 0.5 }
}
