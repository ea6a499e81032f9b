// The launch that the controls show, the stop that it's aimed from, and its preview.
import ./circuit { Branch, Launch, Strength }
import ./game
import ./phase
import ./ride { Ride }
import ./timetable { Refusal }

const gentlest = Launch { strength: 1, branch: :express }

pub type Remark = hint(launches_in_all: Int) | no_hint | refusal(Refusal)

pub var choice = gentlest

// The controls always show the entry that's being changed.
tested claim if phase.selected is some(turn) {
  turn >= game.made and game.timetable.entries.get(turn) == @choice
}

// What Hint or Pencil last said. It goes as soon as the choice or the game changes.
pub var remark: Remark? = none

pub live is_planning = game.has_plan and phase.is_standing

// The plan never gets to a greyed entry, so there's no stop to aim one from.
pub live is_out_of_reach =
  phase.selected is some(turn) and game.timetable.status(turn) is :unreached

// How things stand in the picture, which is where the next launch is aimed from.
pub live pictured = match phase.selected {
  some(turn) if not @is_out_of_reach => game.morning.after(game.timetable.entries[..turn])
  else => if @is_planning { game.timetable.end } else { game.commute }
}

pub live preview = Ride(@pictured, @choice)
pub live has_preview = phase.is_standing and not @pictured.is_over() and not @is_out_of_reach

// During a ride, the next launch sets off from where that ride ends.
live departure = if phase.rolling is some(ride) {
  game.commute.after(ride.launch)
} else {
  @pictured
}

pub fn would_roll_back(next: Launch) -> Bool {
  not @is_out_of_reach and @departure.outcome(next) is :rolls_back(_)
}

pub fn is_too_weak(strength: Strength) -> Bool { would_roll_back(Launch { ..@choice, strength }) }

pub fn set_strength(strength: Strength) { choose(Launch { ..@choice, strength }) }

pub fn set_branch(branch: Branch) { choose(Launch { ..@choice, branch }) }

pub fn switch_branch() {
  set_branch(if @choice.branch == :express { :scenic } else { :express })
}

// The player's choice, which also changes the selected entry.
pub fn choose(launch: Launch) {
  set_controls(launch)
  if phase.selected is some(turn) { game.make_move(history => history.change(turn, launch)) }
}

// Puts a launch on the controls, and leaves the timetable alone.
pub fn set_controls(launch: Launch) {
  @choice = launch
  @remark = none
}

pub fn reset_controls() { set_controls(gentlest) }

pub fn set_remark(said: Remark?) { @remark = said }
