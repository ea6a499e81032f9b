// The game that's being played.
import ./circuit { Branch, Launch, Strength }
import ./commute { Commute }
import ./mornings
import ./ride { Ride }

pub var number = 0
pub var choice = Launch { strength: 1, branch: :express }

// The launches that have counted. Everything about the train and the workers follows from these.
var history = List<Launch>()

pub live morning = mornings.all[@number]
pub live commute = replay(@history)
pub live ride = Ride(@commute, @choice)

fn replay(launches: [Launch]) -> Commute {
  var replayed = @morning.start()
  for past in launches { replayed.launch(past) }
  replayed
}

pub fn is_too_weak(strength: Strength) -> Bool {
  @commute.outcome(Launch { ..@choice, strength }) is :rolls_back(_)
}

pub fn set_strength(strength: Strength) { @choice.strength = strength }

pub fn set_branch(branch: Branch) { @choice.branch = branch }

pub fn launch() {
  if @ride.outcome is :stops(_) { @history.push(@choice) }
}
