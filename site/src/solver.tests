import random
import ./mornings
import ./notation { random_launch }

test "searching afresh before every launch finishes each morning at par" {
  morning = mornings.all[each(0..mornings.all.size)]
  var commute = morning.start()
  for _ in 0..morning.par {
    commute.launch((solve(commute) else panic("no solution"))[0])
  }

  expect commute.is_over()
}

test "after aimless play, there's still a solution, and it works" {
  var commute = mornings.all[each(0..mornings.all.size)].start()
  var dice = random.new(each(0..4))
  for _ in 0..6 { commute.launch(random_launch(edit dice)) }
  launches = solve(commute) else panic("no solution")
  for launch in launches { commute.launch(launch) }
  expect commute.is_over()
}
