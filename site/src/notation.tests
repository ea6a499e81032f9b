// The tests write launches as "6E 3S", for strength 6 by Express and then 3 by Scenic.
import random
import ./circuit { Branch, Launch, max_strength }

pub fn to_launch(word: Str) -> Launch {
  branch = match word[1..] {
    "E" => Branch.express
    "S" => Branch.scenic
    else => panic("a launch ends with E or S")
  }

  Launch { strength: Int(word[0] - '0'), branch }
}

pub fn to_launches(words: Str) -> List<Launch> { words.words().list().map(to_launch) }

pub fn written(launch: Launch) -> Text { "{launch.strength}{Char(launch.branch.label[0])}" }

pub fn random_launch(edit dice: random.Rng, weakest: Int = 1) -> Launch {
  strength = weakest + dice.below(max_strength - weakest + 1)
  Launch { strength, branch: Branch.all[dice.below(2)] }
}
