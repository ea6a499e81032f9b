// Sends the train on its rides: a launch and any that are lined up after it, or a run of the plan.
import ./aiming
import ./game
import ./motion
import ./phase { Next }
import ./planning
import ./ride { Ride }
import ./sound
import ./timing

pub live can_launch = not phase.is_running_plan and not game.commute.is_over()

pub live can_try_anyway =
  aiming.has_preview and not game.has_plan and aiming.preview.outcome is :rolls_back(_)

tested claim if phase.lined_up is not none { @can_launch and not game.has_plan }

// This lasts until the train stands still with nothing more to do.
pub action drive() {
  skip if running

  aiming.set_remark(none)
  if game.has_plan { await run_plan() } else { await launch_and_follow_on() }
}

// Calls off whatever the train is doing or is about to do, and lets go of any selected entry.
pub fn stand_still() {
  drive.stop()
  phase.stand()
  aiming.set_remark(none)
}

fn launch_and_follow_on() {
  await travel(copy aiming.preview, is_previewed: true)
  while phase.lined_up is some(launch) {
    ride = Ride(game.commute, launch)
    if ride.outcome is :rolls_back(_) {
      aiming.set_controls(launch)
      break
    }

    await travel(ride)
  }

  phase.stand()
}

// The train makes the very rides that the timetable lists.
fn run_plan() {
  while game.made < game.timetable.rides.size {
    ride = copy game.timetable.rides[game.made]
    aiming.set_controls(ride.launch)
    await travel(ride, next: :rest_of_plan)
  }

  phase.stand()
  planning.select_next()
}

// `is_previewed` is for the ride whose outline is showing as the player presses the button.
fn travel(ride: Ride, next: Next = :stand, is_previewed: Bool = false) {
  proved require is_previewed or ride.outcome is :stops(_)

  phase.set_off(ride, next)
  await motion.roll(ride)
  if ride.outcome is :rolls_back(_) { return sound.sigh() }
  game.count(ride.launch)
  if game.commute.is_over() { phase.drop_lined_up() }
  phase.open_doors()
  sound.chime(ride)
  await sleep(timing.time_at_the_doors(ride))
}
