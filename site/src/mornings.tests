import ./circuit { Branch, Launch, Position, max_strength }
import ./commute { Commute }

fn every_launch() -> List<Launch> {
  var launches = List<Launch>()
  for strength in 1..=max_strength {
    for branch in Branch.all { launches.push(Launch { strength, branch }) }
  }

  launches
}

// Each worker needs a stop to board and another to leave, and colleagues can't leave together.
fn fewest_conceivable(commute: Commute) -> Int {
  late = commute.workers.filter(worker => worker.place != :at_work)
  late
      .map(worker => {
        colleagues = late.filter(other => other.office == worker.office)
        colleagues.size + (if colleagues.all(other => other.place == :waiting) { 1 } else { 0 })
      })
      .max()
    else 0
}

// Tries every way to play.
fn can_finish(commute: Commute, launches: Int) -> Bool {
  if commute.is_over() { return true }
  if fewest_conceivable(commute) > launches { return false }
  var tried = List<Position>()
  for launch in every_launch() {
    :stops(end) = commute.outcome(launch) else continue
    if tried.has(end) { continue }
    tried.push(end)
    if can_finish(commute.after(launch), launches - 1) { return true }
  }

  false
}

test "par can be met, and can't be beaten" {
  set_time_limit(120s)
  morning = all[each(0..all.size)]
  expect can_finish(morning.start(), morning.par)
  expect not can_finish(morning.start(), morning.par - 1)
}

// A count that's 0 at the end, and falls by at most 1 for each launch, is never too high.
test "the search for par gives up on no game that could still finish" (launches: List<Launch>) {
  for morning in all {
    var commute = morning.start()
    for launch in launches {
      for next in every_launch().map(choice => commute.after(choice)) {
        expect fewest_conceivable(commute) <= fewest_conceivable(next) + 1
        expect (fewest_conceivable(next) == 0) == next.is_over()
      }

      commute.launch(launch)
    }
  }
}

test "there are no dead ends, since the train can get from any stop to any other" {
  track = all[each(0..all.size)].line.circuit
  for branch in Branch.all {
    for along in 0..track.lap(branch) {
      var reached: List<Position> = [Position { branch, along }]
      var next = 0
      while next < reached.size {
        for launch in every_launch() {
          :stops(end) = track.outcome(reached[next], launch) else continue
          if not reached.has(end) { reached.push(end) }
        }

        next += 1
      }

      expect reached.size == track.lap(:express) + track.lap(:scenic)
    }
  }
}

test "each trip joins two different offices, and no more wait at one than its room can show" {
  morning = all[each(0..all.size)]
  offices = morning.line.circuit.office_count()
  for (start, office) in morning.trips {
    expect 0 <= start < offices and 0 <= office < offices and start != office
    seats = if morning.company_at(start) is none { 2 } else { 1 }
    expect morning.trips.count(other => other.0 == start) <= seats
  }
}

test "two workers wear the same logo only if they share an office" {
  morning = all[each(0..all.size)]
  for i, trip in morning.trips {
    for j, other in morning.trips {
      expect (morning.employer(i) == morning.employer(j)) == (trip.1 == other.1)
    }
  }
}
