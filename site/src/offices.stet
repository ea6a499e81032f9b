// The offices along the track, and the people in them.
import icons { Icon }
import ./aiming
import ./company { Company }
import ./game
import ./line { room_height, room_width }
import ./person { Logo, Person }

// A gangway shows which office each halt belongs to. Those at the next stop light up.
pub view Gangways() {
  for office, halt in game.morning.line.halts key office {
    <path
      class="gangway"
      class.next={aiming.has_preview and aiming.preview.doors.any(door => door.office == office)}
      d="M {halt.at.svg()} L {halt.room.svg()}"
    />
    <path class="steps" d="M {halt.at.svg()} L {halt.room.svg()}"/>
    <circle class="berth" cx={halt.at.x} cy={halt.at.y} r="17"/>
  }
}

pub view Offices() {
  for office, halt in game.morning.line.halts key office {
    <g class.day-begun={aiming.pictured.is_over()} transform="translate({halt.room.svg()})">
      <Room office={office}/>
    </g>
  }
}

view Room(office: Int) {
  live queue = aiming.pictured.queue_at(office)

  <g class="room" class.occupied={not @queue.is_empty()} data-office={office}>
    <rect
      class="wall"
      x={-room_width / 2.0}
      y={-room_height / 2.0}
      width={room_width}
      height={room_height}
      rx="6"
    />
    if game.morning.company_at(office) is some(company) {
      <Workplace office={office} company={company} has_visitor={not @queue.is_empty()}/>
    } else if @queue.size < 2 {
      <path class="furniture" d="M -38 28 v -17 h 36 v 17 M -20 11 v -5 m -9 0 h 18 v -13 h -18 Z"/>
      if @queue.is_empty() {
        <path
          class="furniture"
          d="M 20 28 l -2 -10 h 14 l -2 10 Z M 25 18 v -19 m 0 15 l -8 -10 m 8 10 l 8 -10"
        />
      }
    }
    for turn, id in @queue key id {
      <g class="waiting" transform="translate({24 - 40 * turn} 5)">
        <Person id={id} company={game.morning.employer(id)}/>
      </g>
    }
  </g>
}

// A company's office has a dot for each of its workers, and fades once they've all arrived.
view Workplace(office: Int, company: Company, has_visitor: Bool) {
  live staff = aiming.pictured.workers.filter(worker => worker.office == office)
  live present = @staff.count(worker => worker.place == :at_work)

  <g class="workplace" class.full={@present == @staff.size}>
    <title>"{company.label}: {@present} of {@staff.size} at work"</title>
    <rect
      x="-44.5"
      y="-28.5"
      width={if has_visitor { 47 } else { 89 }}
      height="57"
      rx="5"
      fill={company.color}
    />
    <g transform="translate({if has_visitor { -21 } else { 0 }} -11)">
      <Logo company={company} size={27.0}/>
      <text y="25">{company.label}</text>
      for desk in 0..@staff.size {
        <circle
          class="desk"
          class.taken={desk < @present}
          cx={11.0 * F64(desk) - 5.5 * F64(@staff.size - 1)}
          cy="33"
          r="3.2"
        />
      }
    </g>
  </g>
  if @present == @staff.size {
    <g class="tick" transform="translate(-41 -25)">
      <circle r="12"/>
      <g transform="scale(0.75) translate(-12 -12)"><Icon name={icons.check}/></g>
    </g>
  }
}
