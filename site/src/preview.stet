// What the chosen launch would do, drawn before it's made.
import icons { Icon }
import ./aiming
import ./circuit { Hill, max_strength }
import ./game
import ./motion
import ./person { Person }
import ./ride { Door }
import ./timing

pub view Preview() {
  match aiming.preview.outcome {
    :stops(_) => <Ghost distance={aiming.preview.reach()}/>
    :rolls_back(_) => <RollingBack key={aiming.choice.strength}/>
  }
  <Markers/>
  for door in aiming.preview.doors key door.office { <DoorTags door={door}/> }
  if aiming.preview.outcome is :rolls_back(hill) { <TurnBack hill={hill}/> }
}

// The outline of the train, once it has gone `distance` gaps.
view Ghost(distance: F64) {
  <g class="ghost">
    for car in 0..aiming.preview.cars {
      pose = game.morning.line.pose(aiming.preview.route, aiming.preview.place_of(car, distance))
      <g data-car={car} transform="translate({pose.at.svg()})">
        <GhostCar car={car}/>
      </g>
    }
  </g>
}

view GhostCar(car: Int) {
  live is_over_a_car = aiming.preview.stops_at_a_car(car)

  if @is_over_a_car {
    <rect class="ghost-edge" x="-29" y="-29" width="58" height="58" rx="15"/>
  }
  <g class="ghost-car" class.over-car={@is_over_a_car}>
    <rect x="-29" y="-29" width="58" height="58" rx="15"/>
    if aiming.pictured.rider(car) is some(id) {
      <g class="rider"><Person id={id} company={game.morning.employer(id)}/></g>
    }
  </g>
}

// The ghost climbs, stalls and slides back, over and over.
view RollingBack() {
  var elapsed = timing.top_of_climb

  task rock {
    if motion.prefers_stillness() { return }
    start = await Window.next_frame()
    loop {
      now = await Window.next_frame()
      @elapsed = ((now - start) / timing.milliseconds(aiming.preview)).floor_mod(1.0)
    }
  }

  <g class="rolling-back"><Ghost distance={timing.distance_at(aiming.preview, @elapsed)}/></g>
}

// Each halt ahead is numbered with the strength that takes the lead car there. These only
// repeat the strength buttons, so the keyboard and screen readers can skip them.
view Markers() {
  for strength in 1..=max_strength {
    office =
      aiming.pictured.circuit.office_ahead(aiming.pictured.lead, strength, aiming.choice.branch)
    is_under_ghost = aiming.preview.doors.any(door => door.office == office)
    <g transform="translate({game.morning.line.halts[office].at.svg()})">
      <g
        class="marker"
        class.chosen={strength == aiming.choice.strength}
        class.weak={aiming.is_too_weak(strength)}
        class.lowered={is_under_ghost}
        role="presentation"
        on.click={aiming.set_strength(strength)}
      >
        <circle class="reach" r="32"/>
        <circle r="14"/>
        <text y="6">"{strength}"</text>
      </g>
    </g>
  }
}

// Each person at a door gets a tag. There are at most two, as only one ever waits at a workplace.
view DoorTags(door: Door) {
  live halt = game.morning.line.halts[door.office]

  <g class="stop" data-office={door.office} transform="translate({@halt.room.svg()})">
    <rect
      class="frame"
      class.served={door.is_used()}
      x="-49"
      y="-33"
      width="98"
      height="66"
      rx="9"
    />
    <g transform="translate({@halt.to_tags().svg()})">
      if door.leaving is not none { <Tag x={-24} word="OUT"/> }
      for turn, id in aiming.pictured.queue_at(door.office) key id {
        is_boarding = door.boarding == id
        <g class.refused={not is_boarding}>
          <Tag x={24 - 48 * turn} word={if is_boarding { "IN" } else { "FULL" }}/>
        </g>
      }
    </g>
  </g>
}

view Tag(x: Int, word: Str) {
  <g class="tag">
    <rect x={x - 24} y="-11" width="48" height="22" rx="11"/>
    <text x={x} y="4.5">{word}</text>
  </g>
}

view TurnBack(hill: Hill) {
  <g class="turn-back" transform="translate({game.morning.line.crest(hill).svg()})">
    <circle r="19"/>
    <g transform="translate(-12 -12)"><Icon name={icons.undo_2}/></g>
  </g>
}
