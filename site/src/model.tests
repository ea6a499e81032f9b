// A slow, plain version of the game, written from README.md. It shares only data with the real one.
import ./circuit { Branch, Hill, Launch }
import ./morning { Morning }

// `train` has the office beside each car, and `seats` its rider, from the lead car back. A worker
// is known by their trip's place in the morning's list.
pub data Model {
  morning: Morning,
  train: List<Int>,
  seats: List<Int?>,
  waiting: List<Int>,
  at_work: Int = 0,
  launches: Int = 0,
}

// What happened at one car's door.
pub data Exchange { left: Int? = none, boarded: Int? = none, turned_away: Int = 0 }

pub fn Model.new(morning: Morning) -> Model {
  var model = Model {
    morning,
    train: List.filled(morning.cars, morning.depot),
    seats: List<Int?>.filled(morning.cars, none),
    waiting: List.filled_by(morning.trips.size, id => id),
  }

  // A lap strings the cars out behind the depot.
  for _ in 0..morning.line.circuit.main + morning.line.circuit.express { model.crawl(:express) }
  _ = model.open_doors()
  model
}

// Moves the train on by one office, like a snake, whatever the hills say.
pub fn Model.crawl(edit self, branch: Branch) {
  track = @morning.line.circuit
  (end_of_express, end_of_scenic) = (track.main + track.express - 1, @morning.line.halts.size - 1)
  var next = @train[0] + 1
  if @train[0] == track.main - 1 and branch == :scenic { next = end_of_express + 1 }
  if @train[0] == end_of_express or @train[0] == end_of_scenic { next = 0 }
  @train.insert(0, next)
  @train.truncate(@morning.cars)
}

// The hill that would turn a launch back.
pub fn Model.hill_in_the_way(self, launch: Launch) -> Hill? {
  var scout = copy self
  for _ in 0..launch.strength {
    for hill in @morning.line.circuit.hills {
      if hill.foot == scout.train[0] and launch.strength < hill.needs { return hill }
    }

    scout.crawl(launch.branch)
  }

  none
}

// Returns what happened at each door that opened.
pub fn Model.launch(edit self, launch: Launch) -> List<Exchange> {
  if @hill_in_the_way(launch) is not none { return [] }
  for _ in 0..launch.strength { @crawl(launch.branch) }
  @launches += 1
  @open_doors()
}

fn Model.open_doors(edit self) -> List<Exchange> {
  var exchanges = List<Exchange>()
  for car, office in copy @train {
    var exchange = Exchange {}
    if @seats[car] is some(id) and @morning.trips[id].1 == office {
      exchange.left = @seats[car].take()
      @at_work += 1
    }

    for id in @queue_at(office) {
      if @seats[car] is none {
        @seats[car] = id
        @waiting.retain(other => other != id)
        exchange.boarded = id
      } else {
        exchange.turned_away += 1
      }
    }

    exchanges.push(exchange)
  }

  exchanges
}

pub fn Model.queue_at(self, office: Int) -> List<Int> {
  @waiting.filter(id => @morning.trips[id].0 == office)
}
