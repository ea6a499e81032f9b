// The timetable, as it's listed beside the controls.
import viewport
import ./circuit { Launch }
import ./game

pub view Entries() {
  task keep_in_view {
    restart on game.timetable.entries, viewport.width, viewport.height

    Window.scroll_into_view("entry-{game.timetable.entries.size - 1}")
  }

  <section class="timetable" aria-label="Timetable">
    <div aria-live="polite">
      if game.has_plan { <p class="summary">{game.timetable.summary()}</p> } else { <h2>"Timetable"</h2> }
    </div>
    if game.timetable.entries.is_empty() {
      <p class="blank">"Launch, or pencil in a plan."</p>
    } else {
      <ol class="entries">
        for turn, launch in game.timetable.entries key turn {
          <li id="entry-{turn}"><Entry turn={turn} launch={launch}/></li>
        }
      </ol>
    }
  </section>
}

view Entry(turn: Int, launch: Launch) {
  live ride = game.timetable.rides[turn]

  <div class="entry {launch.branch.name}" class.pencilled={turn >= game.made}>
    <strong>"{launch.strength} {launch.branch.label} "</strong>
    <small>"{@ride.deliveries()} out, {@ride.pickups()} in"</small>
  </div>
}
