import math { pi }
import ./aiming
import ./game
import ./motion
import ./person { Person }
import ./phase
import ./ride { Door, Ride }

pub view Train() { <Cars ride={motion.ride} distance={motion.distance}/> }

// The train, when it has gone `distance` gaps along a ride.
view Cars(ride: Ride, distance: F64) {
  live sway = if phase.rolling is not none {
    -16.0 * (motion.elapsed * 2.0 * pi).sin()
  } else {
    0.0
  }

  live path = game.morning.line.path(ride.route)

  <g class="train" class.planned={aiming.is_planning} class.open={phase.are_doors_open}>
    // The couplings are one long dash of the route, so they bend with the track.
    <g stroke-dasharray="{(ride.cars - 1) * 100} 9999" stroke-dashoffset={-100.0 * distance}>
      <path class="coupling-edge" d={@path} pathLength={(ride.route.size - 1) * 100}/>
      <path class="coupling" d={@path} pathLength={(ride.route.size - 1) * 100}/>
    </g>
    for car in 0..ride.cars {
      pose = game.morning.line.pose(ride.route, ride.place_of(car, distance))
      is_covered = aiming.has_preview and ride.takes_place_of(car)
      <g
        class="car"
        class.covered={is_covered}
        data-car={car}
        transform="translate({pose.at.svg()})"
      >
        <g transform="rotate({pose.heading})"><Chassis is_lead={car == 0}/></g>
        <g transform="rotate({@sway * pose.heading.to_radians().cos()})">
          <Cabin car={car} is_covered={is_covered}/>
        </g>
      </g>
    }
  </g>
}

view Chassis(is_lead: Bool) {
  for x in [-33, 33] {
    for y in [-12, 12] { <circle class="wheel" cx={x} cy={y} r="5"/> }
  }
  <rect class="body" x="-45" y="-10" width="90" height="20" rx="10"/>
  if is_lead {
    <path class="body" d="M 20 -19 Q 56 -19 76 0 Q 56 19 20 19 Z"/>
    <path class="chevrons" d="M 37 -9 l 8 9 l -8 9 M 50 -7 l 7 7 l -7 7"/>
  }
}

// A cabin hangs on a pivot, so its rider stays upright all the way round. Under the preview's
// outline it's left empty, so that each halt shows only who would end up there.
view Cabin(car: Int, is_covered: Bool) {
  <rect class="seat" x="-22" y="-24" width="44" height="46" rx="13"/>
  if not is_covered { <g transform="translate(0 -7)"><Occupants car={car}/></g> }
  for side in [-1, 1] {
    <g transform="scale({side} 1)">
      <rect class="door" y="8" width="16" height="17" rx="2"/>
    </g>
  }
  <path
    class="body"
    d="M -30 2 h 9 l 6 6 v 16 h 30 v -16 l 6 -6 h 9 v 14 q 0 14 -14 14 h -32 q -14 0 -14 -14 Z"
  />
}

view Occupants(car: Int) {
  if phase.arrived is some(ride) and ride.doors[car].is_used() {
    <Exchange door={ride.doors[car]}/>
  } else if aiming.pictured.rider(car) is some(id) {
    <Person id={id} company={game.morning.employer(id)} is_cheering={phase.rolling is not none}/>
  }
}

// The style sheet walks people between the seat and the room, which is at --x and --y.
view Exchange(door: Door) {
  live halt = game.morning.line.halts[door.office]

  <g style.--x="{@halt.room.x - @halt.at.x}px" style.--y="{@halt.room.y - @halt.at.y + 12.0}px">
    if door.boarding is some(id) {
      <g class="boarding"><Person id={id} company={game.morning.employer(id)}/></g>
    }
    if door.leaving is some(id) {
      <g class="leaving">
        <Person id={id} company={game.morning.employer(id)} is_cheering={true}/>
      </g>
    }
  </g>
}
