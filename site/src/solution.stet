// A solution is a list of launches that delivers everybody, and a hint is the next launch of one.
//
// A hint also says how many launches will finish the morning. But one launch later, the solver may
// no longer find the solution that it had in mind, so each new one has to compete with the last.
import ./circuit { Launch }
import ./commute { Commute }
import ./solver

// None of the launches rolls back, and it's the last of them that ends the morning.
spec fn finishes(commute: Commute, launches: [Launch]) -> Bool {
  first = launches.first() else return commute.is_over()
  not commute.is_over()
    and commute.outcome(first) is :stops(_)
    and finishes(commute.after(first), launches[1..])
}

fn works(commute: Commute, launches: [Launch]) -> Bool {
  claim result == finishes(commute, launches)

  var played = copy commute
  for made, launch in launches {
    invariant finishes(commute, launches) == finishes(played, launches[made..])

    if played.is_over() or played.outcome(launch) is :rolls_back(_) { return false }
    played.launch(launch)
  }

  played.is_over()
}

// `earlier` is what's left of the last hint's solution. It's passed over if it doesn't work from
// here, as when the player has made another launch.
pub fn best_solution(commute: Commute, earlier: [Launch]) -> List<Launch>? {
  claim if result is some(solution) { finishes(commute, solution) }
  claim if finishes(commute, earlier) { result is some(solution) and solution.size <= earlier.size }

  var solutions = List<List<Launch>>()
  if solver.solve(commute) is some(found) and works(commute, found) { solutions.push(found) }
  if works(commute, earlier) { solutions.push(earlier) }
  solutions.min_by(solution => solution.size)
}

// Whoever follows a hint gets another, and is never told a higher number of launches in all.
pub proof fn hints_keep_their_promise(commute: Commute, earlier: [Launch]) {
  claim if best_solution(commute, earlier) is some(solution) and not commute.is_over() {
    solution.size > 0
      and best_solution(commute.after(solution[0]), solution[1..]) is some(next)
      and next.size < solution.size
  }
}
