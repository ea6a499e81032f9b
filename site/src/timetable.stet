// What a morning's launches come to, whether they're made or only pencilled in.
import ./circuit { Hill, Launch }
import ./commute { Commute }
import ./history { History }
import ./morning { Morning, replayed }
import ./ride { Ride }

pub type Refusal = too_weak(Hill) | blocked | finished

// What becomes of an entry. The page greys those that are unreached.
pub type Status = stops(out: Int, boarding: Int) | blocks | unreached

// `rides` has one for each entry that's reached, and `end` is how things stand after them.
pub type Timetable {
  pub readonly entries: List<Launch>,
  pub readonly rides: List<Ride>,
  pub readonly end: Commute,
}
  claim @end.launches == @rides.size <= @entries.size
  // Each ride is its own entry's, and none of them rolls back.
  claim every turn, ride in @rides { ride.launch == @entries[turn] and ride.outcome is :stops(_) }
  // It gets as far as it can: only a hill or the end of the morning cuts it short.
  claim if @entries.get(@rides.size) is some(next) {
    @end.is_over() or @end.outcome(next) is :rolls_back(_)
  }

pub fn Timetable.new(morning: Morning, entries: [Launch]) -> Timetable {
  claim result.entries == entries
  claim identical(result.end, replayed(morning.start(), entries[..result.rides.size]))

  // Each ride is the preview of its entry, from where those before it leave a morning that isn't
  // over.
  claim every turn, ride in result.rides {
    before = replayed(morning.start(), entries[..turn])
    not before.is_over() and ride == Ride(before, entries[turn])
  }

  var rides = List<Ride>(), end = morning.start()
  for launch in entries {
    if end.is_over() or end.outcome(launch) is :rolls_back(_) { break }
    rides.push(Ride(end, launch))
    end.launch(launch)
  }

  Timetable { entries, rides, end }
}

// The first entry that would roll back.
pub fn Timetable.block(self) -> Int? {
  claim (result is none) == (@rides.size == @entries.size or @end.is_over())
  claim if result is some(turn) {
    turn == @rides.size and @end.outcome(@entries[turn]) is :rolls_back(_)
  }

  if @rides.size == @entries.size or @end.is_over() { none } else { @rides.size }
}

pub fn Timetable.status(self, turn: Int) -> Status {
  if @rides.get(turn) is some(ride) { return :stops(ride.deliveries(), ride.pickups()) }
  if @block() == turn { :blocks } else { :unreached }
}

// Why a launch can't be pencilled in at the end.
pub fn Timetable.refusal(self, launch: Launch) -> Refusal? {
  claim (result is none)
    == (@rides.size == @entries.size and not @end.is_over() and @end.outcome(launch) is :stops(_))

  if @end.is_over() { return :finished }
  if @block() is not none { return :blocked }
  if @end.outcome(launch) is :rolls_back(hill) { return :too_weak(hill) }
  none
}

pub fn Timetable.summary(self) -> Text {
  launches = @rides.size.with_noun("launch", "launches")
  "Plan: {@end.delivered()} of {@end.workers.size} at work after {launches}."
}

// The ride that's listed next is just what launching the first pencilled entry would do from where
// the train really is. `History.add` then leaves the entries as they were, so the same timetable
// holds for the next step of the run.
pub proof fn a_run_does_what_was_listed(morning: Morning, history: History) {
  claim if Timetable(morning, history.entries()) returns timetable {
    if timetable.rides.get(history.launches.size) is some(listed) {
      history.pencilled.first() == listed.launch
        and if morning.start() returns start {
          if replayed(start, history.launches) returns real {
            if Ride(real, listed.launch) returns ridden { listed == ridden }
          }
        }
    }
  }

  prove history.entries()[..history.launches.size] == history.launches
}
