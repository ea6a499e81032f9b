// The sentence under the picture, which says what's about to happen.
import ./aiming
import ./circuit { Hill }
import ./game
import ./phase
import ./ride { Ride }
import ./timetable { Refusal }

pub view Forecast() {
  <p class="forecast" role="status">
    if aiming.remark is some(:refusal(refusal)) {
      <span class="refusal">"Can't pencil that in. "</span>
      <Reason refusal={refusal}/>
    } else {
      if aiming.is_planning { <span class="planning">"Planning: "</span> }
      <Hint/>
      <Outlook/>
    }
    if phase.lined_up is some(next) {
      " "
      <span class="next" class.rolls-back={aiming.would_roll_back(next)}>
        "Next: {next.strength} {next.branch.label}."
      </span>
    }
  </p>
}

view Reason(refusal: Refusal) {
  match refusal {
    :too_weak(hill) => <TooWeak hill={hill}/>
    :blocked => "The plan is blocked: change or remove the launch that rolls back."
    :finished => <Finished/>
  }
}

view Hint() {
  match aiming.remark {
    some(:hint(total)) => <span class="hint">
      "Try this, to finish in {total} launches in all. "
    </span>
    some(:no_hint) => <span class="hint">"There's no hint from here. "</span>
    else => {}
  }
}

view Outlook() {
  match phase.current {
    :standing(_) if aiming.is_out_of_reach => "The plan doesn't get as far as this launch."
    :standing(_) if aiming.pictured.is_over() => <Finished/>
    :standing(_) if aiming.preview.outcome is :rolls_back(hill) => <TooWeak hill={hill}/>
    :standing(_) => <span class.serves={aiming.preview.served() > 0}>
      {at_the_stop(aiming.preview)}
    </span>
    :busy(journey) if journey.are_doors_open => "All doors open."
    :busy(journey) if journey.ride.outcome is :stops(_) => "Hold on to your briefcases!"
    :busy(_) => "Up, up… and back again. That one doesn't count."
  }
}

view TooWeak(hill: Hill) {
  <span class="rolls-back">
    "Too weak: it would roll back. That hill needs strength {hill.needs} or more."
  </span>
}

view Finished() {
  if game.commute.is_over() { "Everybody is at work." } else { "This plan gets everybody to work." }
}

fn at_the_stop(ride: Ride) -> Text {
  var parts = List<Text>()
  if ride.deliveries() > 0 {
    parts.push(ride.deliveries().with_noun("rider steps out", "riders step out"))
  }

  if ride.pickups() > 0 {
    parts.push(ride.pickups().with_noun("worker boards", "workers board"))
  }

  if ride.left_waiting() > 0 {
    parts.push(ride.left_waiting().with_noun("finds the car full", "find their cars full"))
  }

  if parts.is_empty() { parts.push("nobody gets on or off") }
  "At this stop, {parts.join(", ")}."
}
