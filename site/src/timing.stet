// How a ride plays out in time.
import math { pi }
import ./ride { Ride }

// The part of its time at which a weak ride is at the top of its climb.
pub const top_of_climb = 0.5

pub fn milliseconds(ride: Ride) -> F64 {
  if ride.outcome is :stops(_) { 500.0 + 220.0 * ride.reach() } else { 2400.0 }
}

// How many gaps the train has gone when `part` of the ride's time is over.
pub fn distance_at(ride: Ride, part: F64) -> F64 {
  match ride.outcome {
    // The train gets a hard shove, and then a long coast.
    :stops(_) => ride.reach() * (1.0 - (1.0 - part.pow(1.4)).powi(2))
    :rolls_back(_) => ride.reach() * (part * pi).sin()
  }
}

pub fn time_at_the_doors(ride: Ride) -> Duration {
  if ride.served() > 0 { 1300ms } else { 500ms }
}
