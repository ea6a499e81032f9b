// What Hint does.
import ./aiming
import ./game
import ./solution { best_solution }

pub fn ask() {
  if not aiming.has_preview { return }
  before = game.timetable.entries[..aiming.pictured.launches]
  earlier = game.solution[min(before.size, game.solution.size)..]
  rest = best_solution(aiming.pictured, earlier) else return aiming.set_remark(:no_hint)
  game.remember_solution(before + rest)
  aiming.choose(rest[0])
  aiming.set_remark(:hint(game.solution.size))
}
