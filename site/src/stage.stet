// The frame round the picture. When it's zoomed in, it follows the action.
import page
import extra/zoomable { Zoom, Zoomable }
import ./game
import ./line
import ./point { Point }
import ./ride { Ride }
import ./scene { Scene }

// A car's office, that office's tags, and the sign of a hill that it's on are all this near it.
const surroundings = 150.0

// Where the train's first and last cars are.
data Ends { lead: Point, tail: Point }

pub view Stage() {
  // On an upright phone, the whole city is too small to read the logos.
  var zoom = Zoom(scale: if Window.size().0 < 600 { 2.0 } else { 1.0 })

  live subject = match game.phase {
    :standing if game.is_aiming => ends(game.ride, game.ride.reach())
    :standing => ends(game.ride, 0.0)
    :rolling(ride) => ends(ride, ride.distance_at(game.elapsed))
    :doors_open(ride) => ends(ride, ride.reach())
  }

  task follow {
    restart on @subject

    if @zoom.scale == 1.0 { return }

    // The frame isn't there until the page is drawn, and it changes when a phone is turned.
    await page.watch_rect("#stage", rect => {
      frame = rect else return
      @zoom = looking_at(@subject, @zoom.scale, Point { x: frame.width, y: frame.height })
    })
  }

  <div id="stage">
    <Zoomable label="The city" zoom={edit @zoom} most={4.0} fills={true}><Scene/></Zoomable>
    if game.phase is :doors_open(ride) and ride.served() >= 3 {
      <p class="cheer">"{ride.served()} at once!"</p>
    }
  </div>
}

// The train's ends, once it has gone `distance` gaps.
fn ends(ride: Ride, distance: F64) -> Ends {
  lead = game.morning.line.pose(ride.route, ride.place_of(0, distance))
  tail = game.morning.line.pose(ride.route, ride.place_of(ride.cars - 1, distance))
  Ends { lead: lead.at, tail: tail.at }
}

// Puts the train as near the frame's middle as it can go without losing the lead car's
// surroundings, or showing past the picture's edge.
fn looking_at(train: Ends, scale: F64, frame: Point) -> Zoom {
  shown = frame / (scale * min(frame.x / line.width, frame.y / line.height))
  Zoom(
    scale: scale,
    x: along_axis(train.lead.x, train.tail.x, shown.x, line.width),
    y: along_axis(train.lead.y, train.tail.y, shown.y, line.height),
  )
}

fn along_axis(lead: F64, tail: F64, shown: F64, whole: F64) -> F64 {
  if not (shown < whole) { return 0.5 }  // A frame with no size makes `shown` NaN.
  slack = max(shown / 2.0 - surroundings, 0.0)
  middle = ((lead + tail) / 2.0).clamp(lead - slack, lead + slack)
  middle.clamp(shown / 2.0, whole - shown / 2.0) / whole
}
