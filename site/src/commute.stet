// One morning's game: the train, the workers, and the launches so far.
import ./circuit { Circuit, Launch, Outcome, Position }
import ./doors {
  Worker, are_seated, follows_the_rules, nobody_is_passed_over, nobody_jumps_the_queue,
}

pub type Commute {
  pub readonly circuit: Circuit,
  pub readonly cars: Size,
  pub readonly lead: Position,
  pub readonly workers: List<Worker>,
  pub readonly launches: Int = 0,
}
  claim 1 <= @cars <= @circuit.main and @circuit.has(@lead)
  claim are_seated(@workers, @cars)

// The train starts with its lead car beside the office `depot`, on the main line. Its doors open
// there, as they do at any other stop. Each trip is where someone waits and where they work.
pub fn Commute.new(take circuit: Circuit, cars: Size, depot: Int, trips: [(Int, Int)]) -> Commute {
  require 1 <= cars <= circuit.main and 0 <= depot < circuit.main
  claim result.circuit == circuit and result.cars == cars and result.launches == 0
  claim result.beside()[0] == depot

  // There's one worker for each trip, and they were all waiting until the doors opened.
  spec waiting = trips.map(trip => Worker { start: trip.0, office: trip.1, place: :waiting })
  claim result.workers.size == trips.size
  claim every i, before in waiting {
    follows_the_rules(before, result.workers[i], result.beside())
  }

  claim nobody_is_passed_over(result.workers, result.beside())
  claim nobody_jumps_the_queue(waiting, result.workers)

  // No morning is won without a launch.
  claim result.is_over() == trips.is_empty()

  lead = Position { branch: :express, along: circuit.express + depot }
  var workers = trips.map(((start, office)) => Worker { start, office })
  doors.open(edit workers, offices_beside(circuit, lead, cars))
  Commute { circuit, cars, lead, workers }
}

fn offices_beside(circuit: Circuit, lead: Position, cars: Size) -> List<Int> {
  claim result.size == cars
  claim every car, office in result { office == circuit.office_beside(lead, car) }

  List.filled_by(cars, car => circuit.office_beside(lead, car))
}

// The office beside each car, from the lead car back.
pub fn Commute.beside(self) -> List<Int> {
  claim result.size == @cars
  claim every car, office in result { office == @circuit.office_beside(@lead, car) }
  claim every car in 0..@cars {
    every other in 0..car { result[car] != result[other] }
  }

  offices_beside(@circuit, @lead, @cars)
}

pub fn Commute.outcome(self, launch: Launch) -> Outcome { @circuit.outcome(@lead, launch) }

pub fn Commute.launch(edit self, launch: Launch) {
  spec outcome = old @circuit.outcome(@lead, launch)
  claim match outcome {
    :stops(end) => @lead == end and @launches == old @launches + 1
    :rolls_back(_) => identical(self, old self)
  }

  claim @circuit == old @circuit and @cars == old @cars and @workers.size == old @workers.size
  claim if outcome is :stops(_) {
    nobody_is_passed_over(@workers, @beside())
      and every i, before in old @workers { follows_the_rules(before, @workers[i], @beside()) }
  }

  claim nobody_jumps_the_queue(old @workers, @workers)

  // Nobody is dragged back out of work, or counted as there unless the train is at their office.
  claim every i, before in old @workers {
    if before.place == :at_work {
      @workers[i].place == :at_work
    } else {
      @workers[i].place != :at_work or @beside().has(before.office)
    }
  }

  :stops(end) = @outcome(launch) else return
  @lead = end
  @launches += 1
  doors.open(edit @workers, offices_beside(@circuit, end, @cars))
}

spec fn left_by_launch(commute: Commute, launch: Launch) -> Commute {
  var played = commute
  played.launch(launch)
  played
}

// How things would stand after a launch.
pub fn Commute.after(self, launch: Launch) -> Commute {
  // Previews and hints look ahead by this, so it mustn't come to have rules of its own.
  claim identical(result, left_by_launch(self, launch))

  var next = self
  next.launch(launch)
  next
}

// Which worker is in this car.
pub fn Commute.rider(self, car: Int) -> Int? {
  claim every id: Int {
    (result == id) == (@workers.get(id)?.place is some(:riding(seat)) and seat == car)
  }

  @workers.find_where(worker => worker.place == :riding(car))
}

// Which workers are waiting at an office, from the first in line.
pub fn Commute.queue_at(self, office: Int) -> List<Int> {
  claim result.size == @workers.count(worker => worker.place == :waiting and worker.start == office)
  claim every id in result { 0 <= id < @workers.size }
  claim every id, worker in @workers {
    result.has(id) == (worker.place == :waiting and worker.start == office)
  }

  claim every turn in 0..result.size {
    every earlier in 0..turn { result[earlier] < result[turn] }
  }

  @ids().filter(id => @workers[id].is_waiting_at(office))
}

fn Commute.ids(self) -> List<Int> { List.filled_by(@workers.size, id => id) }

pub fn Commute.delivered(self) -> Int {
  claim result + @workers.count(worker => worker.place is :waiting | :riding(_)) == @workers.size

  @workers.count(worker => worker.place == :at_work)
}

pub fn Commute.is_over(self) -> Bool {
  claim result == (@delivered() == @workers.size)

  // A morning never ends with someone left in a queue or a car, and never goes on without them.
  claim result == not any worker in @workers { worker.place is :waiting | :riding(_) }

  @workers.all(worker => worker.place == :at_work)
}

// The queue that's drawn is the one that the doors go by.
pub proof fn only_the_first_in_line_boards(commute: Commute, launch: Launch, id: Int) {
  require 0 <= id < commute.workers.size and commute.workers[id].place == :waiting
  claim if commute.after(launch).workers[id].place != :waiting {
    commute.queue_at(commute.workers[id].start).first() == id
  }
}
