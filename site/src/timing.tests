import ./circuit { Launch }
import ./mornings

const in_the_loop = mornings.all[6]

// How far the train has gone at each hundredth of the ride's time.
fn distances(ride: Ride) -> List<F64> {
  List.filled_by(101, step => distance_at(ride, F64(step) / 100.0))
}

test "a ride only ever goes forward, and ends exactly at its stop" {
  strength = each(1..=8)
  moved = distances(Ride(mornings.all[0].start(), Launch { strength, branch: :express }))
  expect moved[0] == 0.0 and moved[100] == F64(strength)
  for step in 1..=100 { expect moved[step - 1] < moved[step] }
}

test "a weak ride passes the hill's foot, stalls before its crest, and comes all the way back" {
  // The depot is one office before the foot of a hill that needs strength 7.
  moved = distances(Ride(in_the_loop.start(), Launch { strength: each(2..=6), branch: :express }))
  expect moved[0] == 0.0 and 1.0 < moved[50] < 1.5 and moved[100].is_near(0.0, 1e-9)
  for step in 1..=50 { expect moved[step - 1] < moved[step] }
  for step in 51..=100 { expect moved[step - 1] > moved[step] }
}
