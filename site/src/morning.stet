// One puzzle.
import ./circuit { Launch }
import ./commute { Commute }
import ./company { Company }
import ./line { Line }

pub data Morning {
  title: Text,
  tip: Text,
  line: Line,
  cars: Size,
  depot: Int,
  // The fewest launches that deliver everybody.
  par: Int,
  // Where each worker waits, and where they work.
  trips: List<(Int, Int)>,
}

pub fn Morning.start(self) -> Commute { Commute(@line.circuit, @cars, @depot, @trips) }

// How things stand once these launches have been made, one after another.
pub spec fn replayed(start: Commute, launches: [Launch]) -> Commute {
  last = launches.last() else return start
  replayed(start, launches[..launches.size - 1]).after(last)
}

pub fn Morning.after(self, launches: [Launch]) -> Commute {
  claim identical(result, replayed(@start(), launches))

  var commute = @start()
  for launch in launches { commute.launch(launch) }
  commute
}

// The company in an office, if anyone is going there this morning.
pub fn Morning.company_at(self, office: Int) -> Company? {
  var offices = List<Int>()
  for (_, destination) in @trips {
    if not offices.has(destination) { offices.push(destination) }
  }

  Company.all[try offices.find(office)]
}

pub fn Morning.employer(self, worker: Int) -> Company {
  @company_at(@trips[worker].1) else panic("every destination has a company")
}
