// How far the player has got with each morning, which is kept in the browser.
import json { Json }
import ./circuit { Launch }
import ./history { History }
import ./morning { Morning }

// Mornings go by their titles. `solutions` has the one that each morning's last hint came from,
// from that morning's first launch. `latest` is the morning that was last picked or played.
pub data Progress {
  launches: Map<Text, List<Launch>> = Map(),
  pencilled: Map<Text, List<Launch>> = Map(),
  solutions: Map<Text, List<Launch>> = Map(),
  latest: Text? = none,
}

// Browsers already have these two fields under their older names.
pub Progress is Json {
  pencilled as "plans"
  solutions as "advised"
}

// A move replaces all that's saved of its morning, so the solution is always from the same tab as
// the launches.
pub fn Progress.keep_move(edit self, title: Str, history: History, solution: [Launch]) {
  claim @latest == title and @launches.get(title) == history.launches
  claim @pencilled.get(title) == history.pencilled
  claim @solution(title) == solution

  // Playing one morning never costs the player a launch of another.
  claim every other: Text {
    other == title or @launches.get(other) == (old @launches).get(other)
  }

  claim every other: Text {
    other == title or @pencilled.get(other) == (old @pencilled).get(other)
  }

  claim every other: Text {
    other == title or @solution(other) == (old self).solution(other)
  }

  @launches[title] = history.launches
  @pencilled[title] = history.pencilled
  @solutions[title] = solution
  @latest = title
}

// A hint isn't a move. So if another tab has moved since this one had this `history`, it's that
// tab's solution that stays.
pub fn Progress.keep_hint(edit self, morning: Morning, history: History, solution: [Launch]) {
  spec is_current = (old self).resume(morning).entries() == history.entries()
  claim if is_current { @solution(morning.title) == solution } else { identical(self, old self) }
  claim every other: Text {
    other == morning.title or @solution(other) == (old self).solution(other)
  }

  claim identical(self, Progress { ..old self, solutions: @solutions })

  if @resume(morning).entries() == history.entries() { @solutions[morning.title] = solution }
}

pub fn Progress.solution(self, title: Str) -> List<Launch> { @solutions.get(title) else [] }

// The launches and the plan to carry on from. A morning starts afresh if its launches finish it, or
// if one rolls back, which means that they were saved for another version of it.
pub fn Progress.resume(self, morning: Morning) -> History {
  // A reload never turns a pencilled launch into one that counts.
  claim result.launches.is_empty() or @launches.get(morning.title) == result.launches

  launches = @launches.get(morning.title) else return History([], [])
  commute = morning.after(launches)
  if commute.is_over() or commute.launches != launches.size { return History([], []) }
  History(launches, @pencilled.get(morning.title) else [])
}

// The latest morning, if it's half played.
pub fn Progress.under_way(self, mornings: [Morning]) -> Int? {
  mornings.find_where(morning => @latest == morning.title and not @resume(morning).is_empty())
}
