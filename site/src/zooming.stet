// What part of the picture is in its frame, and whether it was the player who chose that.
import extra/zoomable { Zoom, Zoomable }
import ./picking

var zoom = Zoom()

// Zoomable doesn't say when the player changes the zoom, so that's found by comparing with this.
var last_zoom = Zoom()

// A zoom by hand stands until the next morning is picked.
var picks_at_zoom_by_hand: Int? = none

// How many times the player has moved or zoomed the picture.
pub var moves_by_hand = 0

pub live scale = @zoom.scale
pub live is_by_hand = @picks_at_zoom_by_hand == picking.picks

pub view Frame(children: view()) {
  task notice_the_hand {
    restart on @zoom

    if @zoom.scale != @last_zoom.scale { @picks_at_zoom_by_hand = picking.picks }
    if @zoom != @last_zoom { @moves_by_hand += 1 }
    @last_zoom = @zoom
  }

  <Zoomable label="The city" zoom={edit @zoom} most={4.0} fills={true}>children()</Zoomable>
}

// A change that the page makes, and so isn't by hand.
pub fn show(next: Zoom) {
  @zoom = next
  @last_zoom = next
}

// Puts back whatever Zoomable has done in this event, before it's noticed or drawn.
pub fn take_back() { @zoom = @last_zoom }
