// How far the player has got with each morning, which is kept in the browser.
import json { Json }
import ./circuit { Launch }
import ./morning { Morning }

// Mornings go by their titles. `latest` is the one that was last picked or played.
pub data Progress { launches: Map<Text, List<Launch>> = Map(), latest: Text? = none }
pub Progress is Json

pub fn Progress.keep(edit self, title: Str, launches: [Launch]) {
  claim @latest == title and @launches.get(title) is some(kept) and kept == launches

  // Playing one morning never costs the player a launch of another.
  claim every other: Text {
    other == title or @launches.get(other) == (old @launches).get(other)
  }

  @launches[title] = launches
  @latest = title
}

// The launches to carry on from. A morning starts afresh if they finish it, or if one rolls back,
// which means that they were saved for another version of it.
pub fn Progress.resume(self, morning: Morning) -> List<Launch> {
  launches = @launches.get(morning.title) else return []
  commute = morning.after(launches)
  if commute.is_over() or commute.launches != launches.size { return [] }
  launches
}

// The latest morning, if it's half played.
pub fn Progress.under_way(self, mornings: [Morning]) -> Int? {
  mornings.find_where(morning => @latest == morning.title and not @resume(morning).is_empty())
}
