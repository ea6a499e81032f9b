// The game that's being played.
import ./circuit { Branch, Launch, Strength }
import ./commute { Commute }
import ./mornings
import ./motion
import ./phase { Next }
import ./ride { Ride }
import ./saves
import ./solution { best_solution }
import ./sound
import ./timetable { Refusal, Timetable }
import ./timing

const gentlest = Launch { strength: 1, branch: :express }

pub type Remark = hint(launches_in_all: Int) | no_hint | refusal(Refusal)

pub var number = saves.progress.under_way(mornings.all) else saves.record.next_to_play(mornings.all)

// How many times a morning has been picked, even the one that was already open.
pub var picks = 0

pub var choice = gentlest

// The controls always show the entry that's being changed.
tested claim if phase.selected is some(turn) {
  turn >= @made and @timetable.entries.get(turn) == @choice
}

tested claim if phase.lined_up is not none { @can_launch and not @has_plan }

// What Hint or Pencil last said. It goes as soon as the choice or the game changes.
pub var remark: Remark? = none

// Everything about the train and the workers follows from this.
var history = saves.progress.resume(mornings.all[@number])

// The solution that the last hint came from, from the morning's first launch.
var solution = saves.progress.solution(mornings.all[@number].title)

pub live morning = mornings.all[@number]
pub live timetable = Timetable(@morning, @history.entries())
pub live made = @history.launches.size
pub live has_plan = not @history.pencilled.is_empty()
pub live is_planning = @has_plan and phase.is_standing

// How things really stand. The score and the results go by this alone.
pub live commute = @morning.after(@history.launches)

// How things stand in the picture, which is where the next launch is aimed from.
pub live pictured = match phase.selected {
  some(turn) if not @is_out_of_reach => @morning.after(@timetable.entries[..turn])
  else => if @is_planning { @timetable.end } else { @commute }
}

// The plan never gets to a greyed entry, so there's no stop to aim one from.
pub live is_out_of_reach = phase.selected is some(turn) and @timetable.status(turn) is :unreached

pub live preview = Ride(@pictured, @choice)
pub live is_aiming = phase.is_standing and not @pictured.is_over() and not @is_out_of_reach
pub live can_launch = not phase.is_running_plan and not @commute.is_over()
pub live can_try_anyway = @is_aiming and not @has_plan and @preview.outcome is :rolls_back(_)
pub live can_restart = phase.rolling is not none or not @history.is_empty()
pub live can_undo = @can_restart or @history.has_dropped()

// During a ride, the next launch sets off from where that ride ends.
live departure = if phase.rolling is some(ride) { @commute.after(ride.launch) } else { @pictured }

pub fn would_roll_back(next: Launch) -> Bool {
  not @is_out_of_reach and @departure.outcome(next) is :rolls_back(_)
}

pub fn is_too_weak(strength: Strength) -> Bool { would_roll_back(Launch { ..@choice, strength }) }

pub fn set_strength(strength: Strength) { choose(Launch { ..@choice, strength }) }

pub fn set_branch(branch: Branch) { choose(Launch { ..@choice, branch }) }

pub fn switch_branch() {
  set_branch(if @choice.branch == :express { :scenic } else { :express })
}

fn choose(chosen: Launch) {
  @choice = chosen
  @remark = none
  if phase.selected is some(turn) {
    @history.change(turn, chosen)
    save_move()
  }
}

pub fn select(turn: Int) {
  if not phase.is_standing { return }
  if turn < @made {
    @history.take_back(turn)
    save_move()
  }

  phase.stand(selected: turn)
  @choice = @timetable.entries[turn]
  @remark = none
}

pub fn remove() {
  turn = phase.selected else return
  phase.stand()
  @history.remove(turn)
  save_move()
  @remark = none
}

pub fn ask_for_hint() {
  if not @is_aiming { return }
  before = @timetable.entries[..@pictured.launches]
  earlier = @solution[min(before.size, @solution.size)..]
  rest = best_solution(@pictured, earlier) else {
    @remark = :no_hint
    return
  }

  @solution = before + rest
  choose(rest[0])
  saves.save_hint(@morning, @history, @solution)
  @remark = :hint(@solution.size)
}

pub fn pencil() {
  if not phase.is_standing { return }
  @remark = none
  if phase.selected is not none {
    phase.stand()
  } else if @timetable.refusal(@choice) is some(refusal) {
    @remark = :refusal(refusal)
  } else {
    @history.pencil(@choice)
    save_move()
  }
}

// This lasts until the train stands still with nothing more to do.
pub action drive() {
  skip if running

  @remark = none
  if @has_plan { await run_plan() } else { await launch_and_follow_on() }
}

fn launch_and_follow_on() {
  await travel(copy @preview, is_previewed: true)
  while phase.lined_up is some(launch) {
    ride = Ride(@commute, launch)
    if ride.outcome is :rolls_back(_) {
      choose(launch)
      break
    }

    await travel(ride)
  }

  phase.stand()
}

// The train makes the very rides that the timetable lists.
fn run_plan() {
  while @made < @timetable.rides.size {
    ride = copy @timetable.rides[@made]
    @choice = ride.launch
    await travel(ride, next: :rest_of_plan)
  }

  phase.stand()
  select_next()
}

// A run that ends early leaves the picture with the train, aiming the entry that would be next.
fn select_next() {
  if @has_plan { select(@made) }
}

// `is_previewed` is for the ride whose outline is showing as the player presses the button.
fn travel(launched: Ride, next: Next = :stand, is_previewed: Bool = false) {
  proved require is_previewed or launched.outcome is :stops(_)

  phase.set_off(launched, next)
  await motion.roll(launched)
  if launched.outcome is :stops(_) {
    @history.add(launched.launch)
    if @commute.is_over() {
      phase.drop_lined_up()
      @history.drop_plan()
      saves.save_result(@morning.title, @commute.launches)
    }

    save_move()
    phase.open_doors()
    sound.chime(launched)
    await sleep(timing.time_at_the_doors(launched))
  } else {
    sound.sigh()
  }
}

fn save_move() { saves.save_move(@morning.title, @history, @solution) }

// A launch that's still rolling hasn't been counted yet, so calling it off is all there is to undo.
pub fn undo() {
  if phase.lined_up is not none { return phase.drop_lined_up() }
  if phase.is_running_plan {
    stand_still()
    select_next()
    return
  }

  if phase.rolling is some(called_off) {
    @choice = called_off.launch
  } else if @can_undo {
    if @history.undo() is some(last) { @choice = last }
    save_move()
  }

  stand_still()
}

pub fn restart() {
  stand_still()
  @choice = gentlest

  // With nothing to take back, saving could only erase another tab's launches.
  if @history.is_empty() { return }
  @history.restart(@commute.is_over())
  save_move()
}

pub fn open(morning_number: Int) {
  @picks += 1
  @history.forget_dropped()  // It's now too late to undo a Restart.

  // Picking the morning that's under way shouldn't interrupt it.
  if morning_number == @number and not @commute.is_over() { return }
  stand_still()
  @choice = gentlest
  @number = morning_number
  @history = saves.progress.resume(@morning)
  @solution = saves.progress.solution(@morning.title)
  saves.save_pick(@morning.title)
}

fn stand_still() {
  drive.stop()
  phase.stand()
  @remark = none
}
