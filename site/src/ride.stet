// What a launch would do: the track that it covers, and whom it serves.
import ./circuit { Hill, Launch, Outcome }
import ./commute { Commute }
import ./doors { follows_the_rules, nobody_is_passed_over }

pub data Ride {
  launch: Launch,
  // The offices in order, from the last car's to the one that the lead car is aimed at.
  route: List<Int>,
  cars: Size,
  outcome: Outcome,
  // What happens at each car's doors, from the lead car back. It's empty if the train rolls back.
  doors: List<Door>,
}

// The workers are given by their places in the commute's list.
pub data Door { office: Int, leaving: Int?, boarding: Int?, left_waiting: Int }

pub fn Door.is_used(self) -> Bool { @leaving is not none or @boarding is not none }

// A door names just the rider who gets to work from this car and the worker who takes its seat,
// and counts those who are still waiting beside it, which they only do if it's full.
spec fn tells_what_happens(door: Door, car: Int, before: Commute, after: Commute) -> Bool {
  names_who_leaves = every id: Int {
    (door.leaving == id)
      == (0 <= id < before.workers.size
        and before.workers[id].place == :riding(car)
        and after.workers[id].place == :at_work)
  }

  names_who_boards = every id: Int {
    (door.boarding == id)
      == (0 <= id < before.workers.size
        and before.workers[id].place == :waiting
        and after.workers[id].place == :riding(car))
  }

  still_waiting =
    after.workers.count(worker => worker.place == :waiting and worker.start == door.office)
  is_full = any worker in after.workers { worker.place == :riding(car) }
  door.office == after.beside()[car]
    and names_who_leaves
    and names_who_boards
    and door.left_waiting == still_waiting
    and (still_waiting == 0 or is_full)
}

// The train climbs the hill that the preview names, and goes over none that's too steep for it.
spec fn stalls_at(ride: Ride, named: Hill, hills: [Hill]) -> Bool {
  gaps = ride.gaps_to(named) else return false
  ahead = ride.route[ride.cars - 1..]
  0 <= gaps < ride.launch.strength and ahead[gaps] == named.foot and every passed in 0..gaps {
    every hill in hills {
      hill.foot != ahead[passed] or hill.needs <= ride.launch.strength
    }
  }
}

pub fn Ride.new(commute: Commute, launch: Launch) -> Ride {
  spec after = commute.after(launch)
  claim result.launch == launch and result.cars == commute.cars
  claim result.outcome == commute.circuit.outcome(commute.lead, launch)

  // The route takes each car from where it stands to where the launch would leave it.
  claim result.route.size == commute.cars + launch.strength
  claim every car, office in commute.beside() { result.route[commute.cars - 1 - car] == office }
  claim every distance in 0..=launch.strength {
    result.route[commute.cars - 1 + distance]
      == commute.circuit.office_ahead(commute.lead, distance, launch.branch)
  }

  claim if result.outcome is :stops(_) {
    every car, office in after.beside() { result.route[result.route.size - 1 - car] == office }
  }

  claim if result.outcome is :rolls_back(hill) { stalls_at(result, hill, commute.circuit.hills) }
  claim result.doors.size == if result.outcome is :stops(_) { commute.cars } else { 0 }
  claim every car, door in result.doors { tells_what_happens(door, car, commute, after) }

  var route = commute.beside().reversed()
  for distance in 1..=launch.strength {
    route.push(commute.circuit.office_ahead(commute.lead, distance, launch.branch))
  }

  outcome = commute.outcome(launch)
  doors = if outcome is :stops(_) { compare(commute, commute.after(launch)) } else { List<Door>() }
  Ride { launch, route, cars: commute.cars, outcome, doors }
}

// A preview comes from making the launch on a copy, so it can't have rules of its own.
fn compare(before: Commute, after: Commute) -> List<Door> {
  proved require before.workers.size == after.workers.size
  proved require every i, worker in before.workers {
    follows_the_rules(worker, after.workers[i], after.beside())
  }

  proved require nobody_is_passed_over(after.workers, after.beside())
  claim result.size == after.cars
  claim every car, door in result { tells_what_happens(door, car, before, after) }

  var doors = List<Door>()
  for car, office in after.beside() {
    (rider, next_rider) = (before.rider(car), after.rider(car))
    leaving = if rider == next_rider { none } else { rider }
    boarding = if rider == next_rider { none } else { next_rider }
    doors.push(Door { office, leaving, boarding, left_waiting: after.queue_at(office).size })
  }

  doors
}

// How far along the route a car is, once the train has gone `distance` gaps.
pub fn Ride.place_of(self, car: Int, distance: F64) -> F64 { F64(@cars - 1 - car) + distance }

// Whether another car would stop where this one stands now, as some do after a short hop.
pub fn Ride.takes_place_of(self, car: Int) -> Bool {
  @outcome is :stops(_) and car + @launch.strength < @cars
}

// Whether this car would stop where another stands now.
pub fn Ride.stops_at_a_car(self, car: Int) -> Bool {
  @outcome is :stops(_) and car >= @launch.strength
}

// How many gaps the train goes. One that rolls back stalls just short of the crest, which is half
// a gap past the hill's foot.
pub fn Ride.reach(self) -> F64 {
  :rolls_back(hill) = @outcome else return F64(@launch.strength)
  F64(@gaps_to(hill) else panic("the hill is on the route")) + 0.4
}

// How far the lead car has to go to a hill's foot.
fn Ride.gaps_to(self, hill: Hill) -> Int? { @route[@cars - 1..].find(hill.foot) }

pub fn Ride.served(self) -> Int { @deliveries() + @pickups() }

pub fn Ride.deliveries(self) -> Int { @doors.count(door => door.leaving is not none) }

pub fn Ride.pickups(self) -> Int { @doors.count(door => door.boarding is not none) }

// How many would find the car beside them full.
pub fn Ride.left_waiting(self) -> Int { @doors.sum(door => door.left_waiting) }
