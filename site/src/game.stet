// The morning that's open, and how far the player has got with it.
import ./circuit { Launch }
import ./history { History }
import ./mornings
import ./saves
import ./timetable { Timetable }

pub var number = saves.progress.under_way(mornings.all) else saves.record.next_to_play(mornings.all)

// Everything about the train and the workers follows from this.
pub var history = saves.progress.resume(mornings.all[@number])

// The solution that the last hint came from, from the morning's first launch.
pub var solution = saves.progress.solution(mornings.all[@number].title)

pub live morning = mornings.all[@number]
pub live timetable = Timetable(@morning, @history.entries())
pub live made = @history.launches.size
pub live has_plan = not @history.pencilled.is_empty()

// How things really stand. The score and the results go by this alone.
pub live commute = @morning.after(@history.launches)

// Picks a morning up where it was saved.
pub fn open(morning_number: Int) {
  @number = morning_number
  @history = saves.progress.resume(@morning)
  @solution = saves.progress.solution(@morning.title)
  saves.save_pick(@morning.title)
}

// A move is any change to the timetable, and is saved at once.
pub fn make_move<R: Owned>(change: pure fn(edit History) -> R) -> R {
  answer = change(edit @history)
  save_move()
  answer
}

// Counts a launch as its ride stops.
pub fn count(launch: Launch) {
  @history.add(launch)
  if @commute.is_over() {
    @history.drop_plan()
    saves.save_result(@morning.title, @commute.launches)
  }

  save_move()
}

fn save_move() { saves.save_move(@morning.title, @history, @solution) }

pub fn remember_solution(take found: List<Launch>) {
  @solution = found
  saves.save_hint(@morning, @history, @solution)
}

// After this, it's too late to undo a Restart.
pub fn forget_dropped() { @history.forget_dropped() }
