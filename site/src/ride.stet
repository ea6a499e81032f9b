// The stretch of track that a launch covers.
import ./circuit { Launch, Outcome }
import ./commute { Commute }

pub data Ride {
  // The offices in order, from the last car's to the one that the lead car is aimed at.
  route: List<Int>,
  cars: Size,
  outcome: Outcome,
}

pub fn Ride.new(commute: Commute, launch: Launch) -> Ride {
  var route = commute.beside().reversed()
  for distance in 1..=launch.strength {
    route.push(commute.circuit.office_ahead(commute.lead, distance, launch.branch))
  }

  Ride { route, cars: commute.cars, outcome: commute.outcome(launch) }
}

// How far along the route a car is, once the train has gone `distance` gaps.
pub fn Ride.place_of(self, car: Int, distance: F64) -> F64 { F64(@cars - 1 - car) + distance }
