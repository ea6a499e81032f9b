// How far the player has got with each morning, which is kept in the browser.
import json { Json }
import ./circuit { Launch }
import ./history { History }
import ./morning { Morning }

// Mornings go by their titles. `latest` is the one that was last picked or played. `advised` has
// the whole of each morning's launches, as its last hint planned them.
pub data Progress {
  launches: Map<Text, List<Launch>> = Map(),
  plans: Map<Text, List<Launch>> = Map(),
  advised: Map<Text, List<Launch>> = Map(),
  latest: Text? = none,
}

pub Progress is Json

pub fn Progress.keep(edit self, title: Str, launches: [Launch], plan: [Launch], advice: [Launch]) {
  claim @latest == title and @launches.get(title) is some(kept) and kept == launches
  claim @plans.get(title) is some(kept) and kept == plan
  claim @advice(title) == advice

  // Playing one morning never costs the player a launch of another.
  claim every other: Text {
    other == title or @launches.get(other) == (old @launches).get(other)
  }

  claim every other: Text {
    other == title or @plans.get(other) == (old @plans).get(other)
  }

  claim every other: Text { other == title or @advice(other) == (old self).advice(other) }

  @launches[title] = launches
  @plans[title] = plan
  @advised[title] = advice
  @latest = title
}

// A hint isn't a move. So if another tab has moved since this one's timetable had these `entries`,
// it's that tab's advice that stays.
pub fn Progress.keep_advice(edit self, morning: Morning, entries: [Launch], advice: [Launch]) {
  spec is_current = (old self).resume(morning).entries() == entries
  claim if is_current { @advice(morning.title) == advice } else { identical(self, old self) }
  claim every other: Text {
    other == morning.title or @advice(other) == (old self).advice(other)
  }

  claim identical(self, Progress { ..old self, advised: @advised })

  if @resume(morning).entries() == entries { @advised[morning.title] = advice }
}

pub fn Progress.advice(self, title: Str) -> List<Launch> { @advised.get(title) else [] }

// The launches and the plan to carry on from. A morning starts afresh if its launches finish it, or
// if one rolls back, which means that they were saved for another version of it.
pub fn Progress.resume(self, morning: Morning) -> History {
  // A reload never turns a pencilled launch into one that counts.
  claim result.launches.is_empty() or @launches.get(morning.title) == result.launches

  launches = @launches.get(morning.title) else return History([], [])
  commute = morning.after(launches)
  if commute.is_over() or commute.launches != launches.size { return History([], []) }
  History(launches, @plans.get(morning.title) else [])
}

// The latest morning, if it's half played.
pub fn Progress.under_way(self, mornings: [Morning]) -> Int? {
  mornings.find_where(morning => @latest == morning.title and not @resume(morning).is_empty())
}
