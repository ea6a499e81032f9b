// What picking a morning does.
import ./aiming
import ./driving
import ./game

// How many times a morning has been picked, even the one that was already open.
pub var picks = 0

pub fn pick(number: Int) {
  @picks += 1
  game.forget_dropped()

  // Picking the morning that's under way shouldn't interrupt it.
  if number == game.number and not game.commute.is_over() { return }
  driving.stand_still()
  aiming.reset_controls()
  game.open(number)
}
