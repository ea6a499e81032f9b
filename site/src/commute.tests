import ./circuit { Branch, Hill }
import ./doors { Place }
import ./notation { to_launch }

// The main line has offices 0 to 7, the express branch 8 and 9, and the scenic one 10 to 13.
const track = Circuit { main: 8, express: 2, scenic: 4, hills: [Hill { foot: 5, needs: 4 }] }

fn start(trips: [(Int, Int)]) -> Commute { Commute(track, 3, 2, trips) }

fn places(commute: Commute) -> List<Place> { commute.workers.map(worker => worker.place) }

test "those beside the train at the depot are aboard from the start" {
  expect places(start([(0, 5), (2, 6), (3, 7)])) == [:riding(2), :riding(0), :waiting]
}

test "a rider stays aboard when another car is beside their office, or the train passes it" {
  commute = start([(0, 3)])
  expect places(commute.after(to_launch("1E"))) == [:riding(2)]
  expect places(commute.after(to_launch("4E"))) == [:riding(2)]
  expect places(commute.after(to_launch("3E"))) == [:at_work]
  expect commute.after(to_launch("3E")).is_over() and not commute.is_over()
}

test "a worker can't board a full car, even if the next one is empty" {
  expect places(start([(2, 7), (3, 6)]).after(to_launch("1E"))) == [:riding(0), :waiting]
}

test "a seat that's just been left goes to whoever is first in line" {
  commute = start([(3, 6), (3, 7), (2, 3)]).after(to_launch("1E"))
  expect places(commute) == [:riding(0), :waiting, :at_work]
  expect commute.delivered() == 1 and commute.rider(0) == 0 and commute.rider(1) is none
}

test "a launch that rolls back isn't counted" {
  commute = start([(0, 9)]).after(to_launch("3E"))
  expect commute.launches == 1 and commute.after(to_launch("2E")) == commute
}

table next_office(office: Int, branch: Branch) -> Int {
  7       | :scenic => 10
  9 or 13 | _       => 0
  _       | _       => office + 1
}

test "the train moves like a snake that crawls an office at a time" (launches: List<Launch>) {
  var commute = start([])
  var snake: List<Int> = [2, 1, 0]
  for launch in launches {
    var moved = copy snake, is_too_weak = false
    for _ in 0..launch.strength {
      if moved[0] == 5 and launch.strength < 4 { is_too_weak = true }
      moved = [next_office(moved[0], launch.branch), moved[0], moved[1]]
    }

    if not is_too_weak { snake = moved }
    commute.launch(launch)
    expect commute.beside() == snake
  }
}
