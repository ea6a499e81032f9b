// Finds a short solution, for hints.
//
// Trying them all would take too long in a browser. So the search goes one launch at a time, and
// keeps only the games that have the least left to do. It may miss the very shortest.
import ./circuit { Launch, Position, max_strength }
import ./commute { Commute }
import ./doors { Place }

const games_kept = 150
const longest_solution = 40

data Attempt { commute: Commute, launches: List<Launch> }

// The launches that deliver everybody who's left, if the search finds them.
pub fn solve(commute: Commute) -> List<Launch>? {
  var attempts: List<Attempt> = [Attempt { commute, launches: [] }]
  var seen = Set<(Position, List<Place>)>()
  for _ in 0..=longest_solution {
    best = try attempts.first()
    if best.commute.is_over() { return best.launches }
    attempts = one_launch_on(attempts, edit seen)
    attempts.sort_by(attempt => work_left(attempt.commute))
    attempts.truncate(games_kept)
  }

  none
}

fn one_launch_on(attempts: [Attempt], edit seen: Set<(Position, List<Place>)>) -> List<Attempt> {
  var further = List<Attempt>()
  for attempt in attempts {
    for launch in distinct_launches(attempt.commute) {
      commute = attempt.commute.after(launch)
      state = (commute.lead, commute.workers.map(worker => worker.place))
      if seen.has(state) { continue }
      seen.add(state)
      further.push(Attempt { commute, launches: attempt.launches + [launch] })
    }
  }

  further
}

// The branch only matters to a launch that reaches the junction.
fn distinct_launches(commute: Commute) -> List<Launch> {
  var launches = List<Launch>()
  for strength in 1..=max_strength {
    launches.push(Launch { strength, branch: :express })
    if commute.circuit.passes_junction(commute.lead, strength) {
      launches.push(Launch { strength, branch: :scenic })
    }
  }

  launches
}

// How many more times someone has to go through a door.
fn work_left(commute: Commute) -> Int {
  commute.workers.sum(worker => match worker.place {
    :waiting => 2
    :riding(_) => 1
    :at_work => 0
  })
}
