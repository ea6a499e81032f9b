// What the train is doing. Only a standing train has a selected entry, and only a busy one has
// something to do next.
import ./circuit { Launch }
import ./ride { Ride }

// `selected` is the turn of the pencilled entry that's being changed.
pub type Phase = standing(selected: Int?) | busy(Journey)

// A ride that's under way. It lasts until its doors close, or the train is back from a hill.
pub data Journey { ride: Ride, set_off_at: MonotonicTime, are_doors_open: Bool = false, next: Next }

// What follows a journey. A launch that's lined up is only here, so it's never counted, listed or
// saved.
pub type Next = stand | lined_up(Launch) | rest_of_plan

pub var current = Phase.standing(none)

pub live is_standing = @current is :standing(_)
pub live selected: Int? = if @current is :standing(turn) { turn } else { none }
pub live journey: Journey? = if @current is :busy(under_way) { under_way } else { none }
pub live are_doors_open = @journey is some(under_way) and under_way.are_doors_open

// The journey's ride, before its doors open and after.
pub live rolling: Ride? = if @are_doors_open { none } else { @journey?.ride }
pub live arrived: Ride? = if @are_doors_open { @journey?.ride } else { none }

pub live lined_up: Launch? = if @journey?.next is some(:lined_up(launch)) { launch } else { none }
pub live is_running_plan = @journey?.next is some(:rest_of_plan)

pub fn stand(selected: Int? = none) { @current = :standing(selected) }

pub fn set_off(ride: Ride, next: Next) {
  @current = :busy(Journey { ride, set_off_at: Clock.monotonic(), next })
}

pub fn open_doors() {
  if edit @current is :busy(under_way) { under_way.are_doors_open = true }
}

pub fn line_up(launch: Launch) {
  if edit @current is :busy(under_way) { under_way.next = :lined_up(launch) }
}

pub fn drop_lined_up() {
  if edit @current is :busy(under_way) and under_way.next is :lined_up(_) {
    under_way.next = :stand
  }
}
