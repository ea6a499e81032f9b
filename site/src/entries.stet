// The timetable, as it's listed beside the controls.
import icons { Icon }
import viewport
import ./circuit { Launch }
import ./game
import ./phase
import ./planning

// The turn of the entry that a run has got to. It counts as made once its doors open.
live turn_being_run: Int? = if not phase.is_running_plan {
  none
} else if phase.are_doors_open {
  game.made - 1
} else {
  game.made
}

pub view Entries() {
  // The entry that's being ridden or changed, or else the one where the plan ends.
  live current = @turn_being_run
    else phase.selected
    else game.timetable.block()
    else game.timetable.rides.size - 1

  task keep_in_view {
    restart on @current, game.timetable.entries, viewport.width, viewport.height

    Window.scroll_into_view("entry-{@current}")
  }

  <section class="timetable" aria-label="Timetable">
    <div aria-live="polite">
      if game.has_plan {
        <p class="summary">{game.timetable.summary()}</p>
      } else {
        <h2>"Timetable"</h2>
      }
    </div>
    if game.timetable.entries.is_empty() {
      <p class="blank">"Launch, or pencil in a plan."</p>
    } else {
      <ol class="entries">
        for turn, launch in game.timetable.entries key turn {
          <li id="entry-{turn}"><Entry turn={turn} launch={launch}/></li>
        }
      </ol>
    }
    <button class="remove" aria-disabled={phase.selected is none} on.click={planning.remove()}>
      <Icon name={icons.eraser}/>"Remove"
    </button>
  </section>
}

view Entry(turn: Int, launch: Launch) {
  live status = game.timetable.status(turn)
  live is_pencilled = turn >= game.made
  live kind = if @is_pencilled { "pencilled" } else { "made" }
  live (shown, aside) = match @status {
    :stops(out, boarding) => ("{out} out, {boarding} in", "")
    :blocks => ("rolls back", ", and blocks the plan")
    :unreached => ("not reached", "")
  }

  <button
    class="plain entry {launch.branch.name}"
    class.pencilled={@is_pencilled}
    class.blocks={@status is :blocks}
    class.unreached={@status is :unreached}
    aria-label="Launch {turn + 1}, {@kind}: strength {launch.strength} {launch.branch.label}, {@shown}{@aside}"
    aria-pressed={phase.selected == turn}
    aria-current={if @turn_being_run == turn { "step" } else { "false" }}
    aria-disabled={not phase.is_standing}
    on.click={planning.select(turn)}
  >
    <strong>"{launch.strength} {launch.branch.label} "</strong>
    <small>{@shown}</small>
  </button>
}
