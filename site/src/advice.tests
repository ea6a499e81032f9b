import ./circuit { Branch, Strength }
import ./mornings

type MorningNumber = Int where 0 <= it < mornings.all.size

fn launches(branch: Branch, strengths: [Strength]) -> List<Launch> {
  strengths.map(strength => Launch { strength, branch })
}

fn played(number: MorningNumber, history: [Launch]) -> Commute {
  var commute = mornings.all[number].start()
  for launch in history { commute.launch(launch) }
  commute
}

// Asks for a hint before each launch, for no more launches than the first hint promised.
fn hints_finish_in_time(take commute: Commute) -> Bool {
  var plan = best_plan(commute, []) else panic("no hint")
  for _ in 0..copy plan.size {
    if commute.is_over() { break }
    commute.launch(plan[0])
    plan = best_plan(commute, plan[1..]) else panic("no hint")
  }

  commute.is_over()
}

test "wherever the player has got to, there's a hint, and hints finish when it says" (
  number: MorningNumber,
  history: List<Launch>,
) {
  expect hints_finish_in_time(played(number, history))
}

test "hints finish in time where the planner loses its way" {
  commute = played(11, launches(:scenic, [2, 8, 4, 6, 4, 8]))

  // If a better planner fails this, the test needs another position where it does lose its way.
  plan = planner.plan(commute) else panic("no plan")
  expect plan.size == 12 and planner.plan(commute.after(plan[0]))?.size == 12
  expect hints_finish_in_time(commute)
}

test "an earlier plan is dropped if it no longer finishes, or there's a shorter one" {
  earlier = each(launches(:scenic, [4]), launches(:scenic, [4, 1, 6]))
  expect best_plan(played(0, []), earlier) == launches(:express, [4]) + launches(:scenic, [7])
}

test "from the start, the first hint promises par" {
  morning = mornings.all[each(0..mornings.all.size)]
  expect best_plan(morning.start(), [])?.size == morning.par
}
