// What happens when the doors open. Throughout, `beside[car]` is the office beside that car.

pub type Place = waiting | riding(car: Int) | at_work

// A worker waits at the office `start`, and works at `office`. Of those who wait at the same
// office, the one who's earlier in the list is first in line.
pub data Worker { start: Int, office: Int, place: Place = :waiting }

// Every rider is in one of the train's cars, and has it to themselves.
pub spec fn are_seated(workers: [Worker], cars: Int) -> Bool {
  every i, worker in workers {
    if worker.place is :riding(car) {
      0 <= car < cars and every j, other in workers { i == j or other.place != worker.place }
    }
  }
}

// Nobody's trip changes, a rider leaves exactly when beside their own office, and a waiting worker
// can board only the car that's beside them.
pub spec fn follows_the_rules(before: Worker, after: Worker, beside: [Int]) -> Bool {
  before.start == after.start and before.office == after.office and match before.place {
    :waiting => match after.place {
      :waiting => true
      :riding(car) => beside.get(car) == before.start
      :at_work => false
    }
    :riding(car) if beside.get(car) == before.office => after.place == :at_work
    else => after.place == before.place
  }
}

// Nobody is waiting beside an empty car.
pub spec fn nobody_is_passed_over(workers: [Worker], beside: [Int]) -> Bool {
  every car, office in beside {
    every worker in workers {
      if worker.place == :waiting and worker.start == office {
        any other in workers { other.place == :riding(car) }
      }
    }
  }
}

// Nobody boards while someone who was ahead of them in line is left waiting.
pub spec fn nobody_jumps_the_queue(before: [Worker], after: [Worker]) -> Bool {
  every id, worker in before {
    if worker.place == :waiting and after[id].place != :waiting {
      every ahead in 0..id {
        after[ahead].start != worker.start or after[ahead].place != :waiting
      }
    }
  }
}

// Riders step out first, so a seat can be left and taken at the same stop.
pub fn open(edit workers: List<Worker>, beside: [Int]) {
  proved require are_seated(workers, beside.size)
  claim are_seated(workers, beside.size) and workers.size == old workers.size
  claim every i, before in old workers { follows_the_rules(before, workers[i], beside) }
  claim nobody_is_passed_over(workers, beside)
  claim nobody_jumps_the_queue(old workers, workers)

  for edit worker in workers {
    if worker.place is :riding(car) and beside[car] == worker.office { worker.place = :at_work }
  }

  for car, office in beside {
    if workers.any(worker => worker.place == :riding(car)) { continue }
    first_in_line = workers.find_where(worker => worker.is_waiting_at(office)) else continue
    workers[first_in_line].place = :riding(car)
  }
}

pub fn Worker.is_waiting_at(self, office: Int) -> Bool { @place == :waiting and @start == office }
