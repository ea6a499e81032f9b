// The player's best results, which are kept in the browser.
import json { Json }
import ./morning { Morning }

// `best` has the fewest launches for each finished morning, by its title.
pub data Record { best: Map<Text, Int> = Map() }
pub Record is Json

pub fn Record.add(edit self, title: Str, launches: Int) {
  claim @best.get(title) == min(launches, (old @best).get(title) else launches)

  // No other morning's result is lost, changed or made up.
  claim every other: Text { other == title or @best.get(other) == (old @best).get(other) }

  @best[title] = min(launches, @best.get(title) else launches)
}

pub fn stars(launches: Int, par: Int) -> Int {
  if launches <= par { 3 } else if launches <= 2 * par { 2 } else { 1 }
}

expect [4, 5, 8, 9].map(launches => stars(launches, 4)) == [3, 2, 2, 1]

// Where to pick up: the first morning that isn't finished, or else the first that could be better.
pub fn Record.next_to_play(self, mornings: [Morning]) -> Int {
  unfinished = mornings.find_where(morning => not @best.has(morning.title))
  above_par = mornings.find_where(morning => @best.get(morning.title) != morning.par)
  unfinished else above_par else 0
}
