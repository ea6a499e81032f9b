// Which plan a hint goes by.
//
// A hint says how many launches will finish the morning. But one launch later, the planner may no
// longer find the way that it had in mind, so each new search has to compete with the last plan.
import ./circuit { Launch }
import ./commute { Commute }
import ./planner

// None of the launches rolls back, and it's the last of them that ends the morning.
spec fn finishes(commute: Commute, launches: [Launch]) -> Bool {
  first = launches.first() else return commute.is_over()
  not commute.is_over()
    and commute.outcome(first) is :stops(_)
    and finishes(commute.after(first), launches[1..])
}

fn works(commute: Commute, launches: [Launch]) -> Bool {
  claim result == finishes(commute, launches)

  var played = copy commute
  for made, launch in launches {
    invariant finishes(commute, launches) == finishes(played, launches[made..])

    if played.is_over() or played.outcome(launch) is :rolls_back(_) { return false }
    played.launch(launch)
  }

  played.is_over()
}

// `promised` is what's left of the last hint's plan. It's passed over if it doesn't work from here,
// as when the player has gone another way.
pub fn best_plan(commute: Commute, promised: [Launch]) -> List<Launch>? {
  claim if result is some(plan) { finishes(commute, plan) }
  claim if finishes(commute, promised) { result is some(plan) and plan.size <= promised.size }

  var plans = List<List<Launch>>()
  if planner.plan(commute) is some(found) and works(commute, found) { plans.push(found) }
  if works(commute, promised) { plans.push(promised) }
  plans.min_by(plan => plan.size)
}

// Whoever follows a hint gets another, and is never told a higher number of launches in all.
pub proof fn hints_keep_their_promise(commute: Commute, promised: [Launch]) {
  claim if best_plan(commute, promised) is some(plan) and not commute.is_over() {
    plan.size > 0
      and best_plan(commute.after(plan[0]), plan[1..]) is some(next)
      and next.size < plan.size
  }
}
