// A morning's launches, and what Undo and Restart do to them.
import ./circuit { Launch }

// `dropped` has what Restart took away, for as long as Undo can bring it back.
pub type History { pub readonly launches: List<Launch>, pub readonly dropped: List<Launch> }
  // Bringing those back never costs a launch that's been made since.
  claim @launches.is_empty() or @dropped.is_empty()

pub fn History.new(launches: [Launch]) -> History {
  claim result.launches == launches and result.dropped.is_empty()

  History { launches, dropped: [] }
}

pub fn History.add(edit self, launch: Launch) {
  claim @launches == old @launches + [launch] and @dropped.is_empty()

  @launches.push(launch)
  @dropped.clear()
}

// A finished morning's result is already recorded, so its launches aren't worth bringing back.
pub fn History.restart(edit self, is_finished: Bool) {
  claim @launches.is_empty()
  claim if is_finished { @dropped.is_empty() }

  if not @launches.is_empty() { @dropped = replace(edit @launches, []) }
  if is_finished { @dropped.clear() }
}

// Returns the launch that was taken back, if it was a launch.
pub fn History.undo(edit self) -> Launch? {
  claim result == old @launches.last() and @dropped.is_empty()
  claim if result is some(last) { @launches + [last] == old @launches }
  claim if result is none { @launches == old @dropped }

  if @dropped.is_empty() { return @launches.pop() }
  @launches = replace(edit @dropped, [])
  none
}

// A slip onto Restart costs a half-played morning nothing, and a second slip changes nothing.
pub proof fn undo_takes_back_a_restart(before: History) {
  claim restarted(restarted(before)) == restarted(before)
  claim if not before.launches.is_empty() { undone(restarted(before)) == before }
}

fn restarted(take history: History) -> History {
  history.restart(false)
  history
}

fn undone(take history: History) -> History {
  _ = history.undo()
  history
}
