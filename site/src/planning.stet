// Editing the timetable, which can only be done while the train stands.
import ./aiming
import ./game
import ./phase

// With an entry selected, this only lets go of it.
pub fn pencil() {
  if not phase.is_standing { return }
  launch = aiming.choice
  aiming.set_remark(none)
  if phase.selected is not none {
    phase.stand(selected: none)
  } else if game.timetable.refusal(launch) is some(refusal) {
    aiming.set_remark(:refusal(refusal))
  } else {
    game.make_move(history => history.pencil(launch))
  }
}

pub fn select(turn: Int) {
  if not phase.is_standing { return }
  if turn < game.made { game.make_move(history => history.take_back(turn)) }
  phase.stand(selected: turn)
  aiming.set_controls(game.timetable.entries[turn])
}

// A run that ends early leaves the picture with the train, aiming the entry that would be next.
pub fn select_next() {
  if game.has_plan { select(game.made) }
}

pub fn remove() {
  turn = phase.selected else return
  phase.stand(selected: none)
  game.make_move(history => history.remove(turn))
  aiming.set_remark(none)
}
