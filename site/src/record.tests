import ./mornings

test "once every morning is finished, play picks up at one that could be better" {
  var record = Record {}
  for number, morning in mornings.all {
    expect record.next_to_play(mornings.all) == number
    record.add(morning.title, if number == 4 { morning.par + 1 } else { morning.par })
  }

  expect record.next_to_play(mornings.all) == 4
}

test "no two mornings share a title, and so a result" {
  expect Set.of(mornings.all.map(morning => morning.title)).size == mornings.all.size
}
