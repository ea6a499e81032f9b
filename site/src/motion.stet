// Where the train is along its ride, from one frame to the next.
import ./aiming
import ./phase
import ./ride { Ride }
import ./sound
import ./timing

const joints_in_a_gap = 2.0

// While the train is rolling, this is the part of the ride's time that's over.
pub var elapsed = 0.0

// The ride that the train is on, and how many gaps it has gone. A standing train is at the start of
// the ride that's previewed.
pub live (ride, distance) = match phase.current {
  :standing(_) => (aiming.preview, 0.0)
  :busy(journey) if journey.are_doors_open => (journey.ride, journey.ride.reach())
  :busy(journey) => (journey.ride, timing.distance_at(journey.ride, @elapsed))
}

pub fn prefers_stillness() -> Bool { Window.matches_media("(prefers-reduced-motion: reduce)") }

// Moves the train until it stops, or is back from a hill.
pub fn roll(launched: Ride) {
  @elapsed = 0.0
  if prefers_stillness() {
    // A weak launch ends where it began, so it has to pause at the top of its climb to be seen.
    if launched.outcome is :rolls_back(_) {
      @elapsed = timing.top_of_climb
      await sleep(2s)
    }

    return
  }

  start = await Window.next_frame()
  var joints_crossed = 0.0
  while @elapsed < 1.0 {
    now = await Window.next_frame()
    @elapsed = min((now - start) / timing.milliseconds(launched), 1.0)
    joints = (timing.distance_at(launched, @elapsed) * joints_in_a_gap).floor()
    if joints != joints_crossed { sound.clack() }
    joints_crossed = joints
  }
}
