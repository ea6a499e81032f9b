// The track as the rules see it: which office follows which, and how far a launch gets.
//
// A main line ends at the junction, where two branches part. Both lead back to the start of the
// main line. Offices are numbered from 0 along the main line, then along the express branch, and
// then along the scenic one.
import json { Json }

pub const max_strength = 8

pub type Strength = Int where 1 <= it <= max_strength

pub table Branch | label: Str {
  express        | "Express"
  scenic         | "Scenic"
}

pub Branch is Json

pub data Launch { strength: Strength, branch: Branch }
pub Launch is Json

// The crest is between the office `foot` and the one after it.
pub data Hill { foot: Int, needs: Strength }

// The numbers count each stretch's offices. The main line is long enough that no launch passes the
// junction twice.
pub data Circuit { main: Size, express: Size, scenic: Size, hills: List<Hill> }
  where main >= max_strength and express >= 1 and scenic >= 1

// Where the lead car is: the branch that it took last, and how many offices it has left behind
// since the junction.
pub data Position { branch: Branch, along: Int }

pub type Outcome = stops(Position) | rolls_back(Hill)

pub fn Circuit.office_count(self) -> Int { @main + @express + @scenic }

pub fn Circuit.length(self, branch: Branch) -> Int {
  match branch {
    :express => @express
    :scenic => @scenic
  }
}

pub fn Circuit.lap(self, branch: Branch) -> Int { @length(branch) + @main }

pub fn Circuit.has(self, lead: Position) -> Bool { 0 <= lead.along < @lap(lead.branch) }

// The track's layout, said one office at a time. The claims hold the arithmetic to this.
pub spec fn office_after(circuit: Circuit, office: Int, branch: Branch) -> Int {
  first_scenic = circuit.main + circuit.express
  if office == circuit.main - 1 and branch == :scenic { return first_scenic }
  if office == first_scenic - 1 or office == first_scenic + circuit.scenic - 1 { return 0 }
  office + 1
}

// The office beside a car, where car 0 leads. A train is no longer than the main line, so a car
// that hasn't reached the junction is still on that line.
pub fn Circuit.office_beside(self, lead: Position, car: Int) -> Int {
  along = lead.along - car
  if along < 0 { return @main + along }
  if along >= @length(lead.branch) { return along - @length(lead.branch) }
  match lead.branch {
    :express => @main + along
    :scenic => @main + @express + along
  }
}

pub fn Circuit.passes_junction(self, lead: Position, distance: Int) -> Bool {
  lead.along + distance >= @lap(lead.branch)
}

// Where the lead car is after `distance` offices, if it takes `branch` at the junction.
pub fn Circuit.ahead(self, lead: Position, distance: Int, branch: Branch) -> Position {
  if @passes_junction(lead, distance) {
    Position { branch, along: lead.along + distance - @lap(lead.branch) }
  } else {
    Position { branch: lead.branch, along: lead.along + distance }
  }
}

pub fn Circuit.office_ahead(self, lead: Position, distance: Int, branch: Branch) -> Int {
  @office_beside(@ahead(lead, distance, branch), 0)
}

// A launch coasts one office for each unit of strength, unless the lead car meets a hill on the
// way that needs more.
pub fn Circuit.outcome(self, lead: Position, launch: Launch) -> Outcome {
  claim (result is :rolls_back(_)) == any distance in 0..launch.strength {
    any hill in @hills {
      hill.foot == @office_ahead(lead, distance, launch.branch) and launch.strength < hill.needs
    }
  }

  // The train gets as far as the hill that's named, since every hill before it is gentle enough.
  claim if result is :rolls_back(named) {
    @hills.has(named) and launch.strength < named.needs and any distance in 0..launch.strength {
      named.foot == @office_ahead(lead, distance, launch.branch) and every nearer in 0..distance {
        every hill in @hills {
          hill.foot != @office_ahead(lead, nearer, launch.branch) or hill.needs <= launch.strength
        }
      }
    }
  }

  claim if result is :stops(end) { end == @ahead(lead, launch.strength, launch.branch) }

  // No hill can trap the train.
  claim if launch.strength == max_strength { result is :stops(_) }

  for distance in 0..launch.strength {
    office = @office_ahead(lead, distance, launch.branch)
    for hill in @hills {
      if hill.foot == office and hill.needs > launch.strength { return :rolls_back(hill) }
    }
  }

  :stops(@ahead(lead, launch.strength, launch.branch))
}

// Each unit of strength takes the lead car to the very next office, by the chosen branch.
pub proof fn coasts_office_by_office(circuit: Circuit, lead: Position, launch: Launch) {
  require circuit.has(lead)
  claim circuit.ahead(lead, 0, launch.branch) == lead
  claim every distance in 0..launch.strength {
    circuit.office_ahead(lead, distance + 1, launch.branch)
      == office_after(circuit, circuit.office_ahead(lead, distance, launch.branch), launch.branch)
  }
}

// Wherever the train is, each car is exactly one office behind the car in front.
pub proof fn cars_keep_their_spacing(circuit: Circuit, lead: Position, car: Int) {
  require circuit.has(lead) and 1 <= car < circuit.main
  claim office_after(circuit, circuit.office_beside(lead, car), lead.branch)
    == circuit.office_beside(lead, car - 1)
}

// Each car moves into the place of the one in front, so switching the junction under a train
// can't split it.
pub proof fn cars_follow_the_lead(circuit: Circuit, lead: Position, branch: Branch, car: Int) {
  require circuit.has(lead) and 1 <= car < circuit.main
  claim circuit.office_beside(circuit.ahead(lead, 1, branch), car)
    == circuit.office_beside(lead, car - 1)
}

pub proof fn cars_halt_at_different_offices(circuit: Circuit, lead: Position, a: Int, b: Int) {
  require circuit.has(lead) and 0 <= a < circuit.main and 0 <= b < circuit.main
  claim 0 <= circuit.office_beside(lead, a) < circuit.office_count()
  claim a == b or circuit.office_beside(lead, a) != circuit.office_beside(lead, b)
}
