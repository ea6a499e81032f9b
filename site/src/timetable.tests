import ./model { Model }
import ./mornings
import ./notation { to_launches }

// Holds a timetable to the plain model, which plays its entries until one can't be ridden.
fn expect_as_played(morning: Morning, entries: [Launch]) {
  timetable = Timetable(morning, entries)
  var model = Model(morning), block: Int? = none
  for turn, launch in entries {
    if model.at_work == morning.trips.size { break }
    if model.hill_in_the_way(launch) is not none {
      block = turn
      break
    }

    exchanges = model.launch(launch)
    expect timetable.rides[turn].doors.map(door => (door.leaving, door.boarding))
      == exchanges.map(door => (door.left, door.boarded))
    expect timetable.rides[turn].doors.map(door => door.office) == model.train
  }

  expect timetable.rides.size == model.launches and timetable.block() == block
  expect timetable.end.delivered() == model.at_work and timetable.end.beside() == model.train
}

test "any entries are worked out as the model plays them" (entries: List<Launch>) {
  for morning in mornings.all { expect_as_played(morning, entries) }
}

test "entries after everybody is at work aren't reached, and don't block" (more: List<Launch>) {
  morning = mornings.all[0]
  way = to_launches("4E 7S")
  expect_as_played(morning, way + more)
  expect Timetable(morning, way + more).rides.size == 2
}
