// The dialogs between mornings: how one went, and which to play next.
import icons { Icon }
import widgets/dialog { Dialog }
import ./circuit { Branch }
import ./game
import ./line { Line }
import ./mornings
import ./picking
import ./record
import ./saves
import ./undoing

// This stays on the page while another dialog covers it, and so remembers having been dismissed.
pub view Result(is_covered: Bool, on.browse) {
  var is_dismissed = false
  live launches = game.commute.launches
  live par = game.morning.par

  if not @is_dismissed and not is_covered {
    <Dialog class="result" aria-label="Result" on.close={@is_dismissed = true}>
      <Stars count={record.stars(@launches, @par)}/>
      <h2>
        if @launches == @par { "A perfect commute!" } else { "Everybody made it!" }
      </h2>
      <p>
        "{game.commute.workers.size} workers in {@launches} launches. "
        if @launches == @par { "It can't be done in fewer." } else { "It can be done in {@par}." }
      </p>
      <footer>
        <button on.click={undoing.restart()}>"Ride again"</button>
        if game.number + 1 < mornings.all.size {
          <button class="primary" autofocus on.click={picking.pick(game.number + 1)}>
            "Next morning"
          </button>
        } else {
          <button class="primary" autofocus on.click={on.browse()}>"See all mornings"</button>
        }
      </footer>
    </Dialog>
  }
}

pub view MorningPicker(on.close) {
  fn pick(number: Int) {
    picking.pick(number)
    on.close()
  }

  <Dialog class="picker" aria-label="Mornings" on.close={on.close()}>
    <h2>"Pick a morning"</h2>
    <div class="mornings">
      for number, morning in mornings.all key number {
        best = saves.record.best.get(morning.title)
        <button
          class="plain morning"
          aria-current={number == game.number}
          autofocus={number == game.number}
          on.click={pick(number)}
        >
          <Sketch line={morning.line}/>
          <strong>"{number + 1}. {morning.title}"</strong>
          <small>
            "Par {morning.par}" if best is some(launches) { ", your best {launches}" }
          </small>
          <Stars count={best.map(launches => record.stars(launches, morning.par)) else 0}/>
        </button>
      }
    </div>
    <footer><button on.click={on.close()}>"Close"</button></footer>
  </Dialog>
}

view Sketch(line: Line) {
  <svg class="sketch" viewBox="90 90 1180 520" role="img" aria-label={line.name}>
    for branch in Branch.all {
      <path class="{branch.name}" d={line.path(line.branch_route(branch))}/>
    }
    <path d={line.path(line.main_route())}/>
  </svg>
}

view Stars(count: Int) {
  <span class="stars" role="img" aria-label="{count} of 3 stars">
    for star in 0..3 {
      <span class.earned={star < count}><Icon name={icons.star}/></span>
    }
  </span>
}
