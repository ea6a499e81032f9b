// What Undo and Restart do.
import ./aiming
import ./driving { stand_still }
import ./game
import ./phase
import ./planning

pub live can_restart = phase.rolling is not none or not game.history.is_empty()
pub live can_undo = @can_restart or game.history.has_dropped()

pub fn undo() {
  if phase.lined_up is not none {
    phase.drop_lined_up()
  } else if phase.is_running_plan {
    stand_still()
    planning.select_next()
  } else if phase.rolling is some(called_off) {
    // It hasn't been counted yet, so calling it off is all there is to undo.
    aiming.set_controls(called_off.launch)
    stand_still()
  } else {
    stand_still()
    if not @can_undo { return }
    if game.make_move(history => history.undo()) is some(last) { aiming.set_controls(last) }
  }
}

pub fn restart() {
  stand_still()
  aiming.reset_controls()

  // With nothing to take back, saving could only erase another tab's launches.
  if game.history.is_empty() { return }
  is_finished = game.commute.is_over()
  game.make_move(history => history.restart(is_finished))
}
