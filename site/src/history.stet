// A morning's launches, made and pencilled in, and all that can change them.
import ./circuit { Launch }

// Only `launches` count. The last two have what Restart took away, for as long as Undo can bring it
// back.
pub type History {
  pub readonly launches: List<Launch>,
  pub readonly pencilled: List<Launch>,
  dropped_launches: List<Launch> = [],
  dropped_pencilled: List<Launch> = [],
}
  // Bringing those back never costs an entry that's been added since.
  claim @launches.size + @pencilled.size == 0
    or @dropped_launches.size + @dropped_pencilled.size == 0

pub fn History.new(launches: [Launch], pencilled: [Launch]) -> History {
  claim result.launches == launches and result.pencilled == pencilled and not result.has_dropped()

  History { launches, pencilled }
}

// What the timetable lists. An entry's place in this is its turn.
pub fn History.entries(self) -> List<Launch> { @launches + @pencilled }

pub fn History.is_empty(self) -> Bool { @launches.is_empty() and @pencilled.is_empty() }

pub fn History.has_dropped(self) -> Bool {
  not @dropped_launches.is_empty() or not @dropped_pencilled.is_empty()
}

pub fn History.forget_dropped(edit self) {
  claim @launches == old @launches and @pencilled == old @pencilled and not @has_dropped()

  @dropped_launches.clear()
  @dropped_pencilled.clear()
}

// Counts a launch that's been ridden. If there's a plan, that can only be its first entry.
pub fn History.add(edit self, launch: Launch) {
  require @pencilled.is_empty() or @pencilled[0] == launch
  claim @launches == old @launches + [launch] and not @has_dropped()
  claim @entries() == if old @pencilled.is_empty() { @launches } else { old @entries() }

  @forget_dropped()
  @launches.push(launch)
  if not @pencilled.is_empty() { _ = @pencilled.remove(0) }
}

pub fn History.drop_plan(edit self) {
  claim @launches == old @launches and @pencilled.is_empty()

  @pencilled.clear()
}

pub fn History.pencil(edit self, launch: Launch) {
  claim @pencilled == old @pencilled + [launch] and not @has_dropped()
  claim @launches == old @launches

  @forget_dropped()
  @pencilled.push(launch)
}

// Changes one pencilled entry, and leaves every other as it was, where it was.
pub fn History.change(edit self, turn: Int, launch: Launch) {
  require @launches.size <= turn < @entries().size
  claim @launches == old @launches and @pencilled.size == old @pencilled.size
  claim every other, entry in @entries() {
    entry == if other == turn { launch } else { (old @entries())[other] }
  }

  @pencilled[turn - @launches.size] = launch
}

// Removes one pencilled entry, and leaves the others as they were, in the same order.
pub fn History.remove(edit self, turn: Int) {
  require @launches.size <= turn < @entries().size
  claim @launches == old @launches
  claim @entries() == (old @entries())[..turn] + (old @entries())[turn + 1..]

  _ = @pencilled.remove(turn - @launches.size)
}

// Takes a made launch, and all later ones, back into pencil.
pub fn History.take_back(edit self, turn: Int) {
  require 0 <= turn < @launches.size
  claim @launches == (old @launches)[..turn] and @entries() == old @entries()

  @pencilled = @launches[turn..] + @pencilled
  @launches.truncate(turn)
}

// A finished morning's result is already recorded, so its launches aren't worth bringing back.
pub fn History.restart(edit self, is_finished: Bool) {
  claim @launches.is_empty() and @pencilled.is_empty()
  claim if is_finished { not @has_dropped() }

  if not @is_empty() {
    @dropped_launches = replace(edit @launches, [])
    @dropped_pencilled = replace(edit @pencilled, [])
  }

  if is_finished { @forget_dropped() }
}

// Returns the entry that was removed, if it was an entry.
pub fn History.undo(edit self) -> Launch? {
  claim result == (old @launches + old @pencilled).last() and not @has_dropped()
  claim if result is some(last) {
    if old @pencilled.is_empty() {
      @launches + [last] == old @launches and @pencilled.is_empty()
    } else {
      @launches == old @launches and @pencilled + [last] == old @pencilled
    }
  }

  claim if result is none {
    @launches == old @dropped_launches and @pencilled == old @dropped_pencilled
  }

  if not @is_empty() {
    return if @pencilled.is_empty() { @launches.pop() } else { @pencilled.pop() }
  }

  @launches = replace(edit @dropped_launches, [])
  @pencilled = replace(edit @dropped_pencilled, [])
  none
}

// A slip onto Restart costs a half-played morning nothing, and a second slip changes nothing.
pub proof fn undo_takes_back_a_restart(before: History) {
  claim restarted(restarted(before)) == restarted(before)
  claim if not before.is_empty() { undone(restarted(before)) == before }
}

fn restarted(take history: History) -> History {
  history.restart(false)
  history
}

fn undone(take history: History) -> History {
  _ = history.undo()
  history
}
