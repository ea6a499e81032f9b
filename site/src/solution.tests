import ./mornings
import ./notation { to_launches }

type MorningNumber = Int where 0 <= it < mornings.all.size

// Asks for a hint before each launch, for no more launches than the first hint promised.
fn hints_finish_in_time(take commute: Commute) -> Bool {
  var solution = best_solution(commute, []) else panic("no hint")
  for _ in 0..copy solution.size {
    if commute.is_over() { break }
    commute.launch(solution[0])
    solution = best_solution(commute, solution[1..]) else panic("no hint")
  }

  commute.is_over()
}

test "wherever the player has got to, there's a hint, and hints finish when it says" (
  number: MorningNumber,
  history: List<Launch>,
) {
  expect hints_finish_in_time(mornings.all[number].after(history))
}

test "hints finish in time where the solver loses its way" {
  commute = mornings.all[11].after(to_launches("2S 8S 4S 6S 4S 8S"))

  // If a better solver fails this, the test needs another position where it does lose its way.
  solution = solver.solve(commute) else panic("no solution")
  expect solution.size == 12 and solver.solve(commute.after(solution[0]))?.size == 12
  expect hints_finish_in_time(commute)
}

test "an earlier solution is dropped if it no longer finishes, or there's a shorter one" {
  earlier = to_launches(each("4S", "4S 1S 6S"))
  expect best_solution(mornings.all[0].start(), earlier) == to_launches("4E 7S")
}

test "from the start, the first hint promises par" {
  morning = mornings.all[each(0..mornings.all.size)]
  expect best_solution(morning.start(), [])?.size == morning.par
}
