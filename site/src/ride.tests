import ./model { Exchange, Model }
import ./mornings

const in_the_loop = mornings.all[6]

// How far the train has gone at each hundredth of the ride's time.
fn distances(ride: Ride) -> List<F64> {
  List.filled_by(101, step => ride.distance_at(F64(step) / 100.0))
}

test "a ride only ever goes forward, and ends exactly at its stop" {
  strength = each(1..=8)
  moved = distances(Ride(mornings.all[0].start(), Launch { strength, branch: :express }))
  expect moved[0] == 0.0 and moved[100] == F64(strength)
  for step in 1..=100 { expect moved[step - 1] < moved[step] }
}

test "a weak ride passes the hill's foot, stalls before its crest, and comes all the way back" {
  // The depot is one office before the foot of a hill that needs strength 7.
  moved = distances(Ride(in_the_loop.start(), Launch { strength: each(2..=6), branch: :express }))
  expect moved[0] == 0.0 and 1.0 < moved[50] < 1.5 and moved[100].is_near(0.0, 1e-9)
  for step in 1..=50 { expect moved[step - 1] < moved[step] }
  for step in 51..=100 { expect moved[step - 1] > moved[step] }
}

test "every morning's forecasts and stops agree with the plain model" (launches: List<Launch>) {
  for morning in mornings.all {
    var commute = morning.start(), model = Model(morning)
    for launch in launches {
      ride = Ride(commute, launch)
      if model.hill_in_the_way(launch) is some(hill) { expect ride.outcome == :rolls_back(hill) }
      foretold = ride.doors.map(door => {
        Exchange { left: door.leaving, boarded: door.boarding, turned_away: door.left_waiting }
      })

      expect foretold == model.launch(launch)
      commute.launch(launch)
      expect commute.beside() == model.train
      expect List.filled_by(commute.cars, car => commute.rider(car)) == model.seats
      expect commute.delivered() == model.at_work and commute.launches == model.launches
    }
  }
}
