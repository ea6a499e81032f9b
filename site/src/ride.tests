import ./model { Exchange, Model }
import ./mornings

test "every morning's previews and stops agree with the plain model" (launches: List<Launch>) {
  for morning in mornings.all {
    var commute = morning.start(), model = Model(morning)
    for launch in launches {
      ride = Ride(commute, launch)
      if model.hill_in_the_way(launch) is some(hill) { expect ride.outcome == :rolls_back(hill) }
      foretold = ride.doors.map(door => {
        Exchange { left: door.leaving, boarded: door.boarding, turned_away: door.left_waiting }
      })

      expect foretold == model.launch(launch)
      commute.launch(launch)
      expect commute.beside() == model.train
      expect List.filled_by(commute.cars, car => commute.rider(car)) == model.seats
      expect commute.delivered() == model.at_work and commute.launches == model.launches
    }
  }
}
