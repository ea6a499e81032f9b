import ./mornings
import ./notation { to_launches }

const first_day = mornings.all[0]

test "of two mornings that are half played, both are kept, and the later is under way" {
  var progress = Progress {}
  history = History(to_launches("4S 1S"), to_launches("2S"))
  progress.keep_move(first_day.title, history, [])
  progress.keep_move(mornings.all[5].title, History(to_launches("8S"), []), [])
  expect progress.resume(first_day) == history
  expect progress.under_way(mornings.all) == 5
}

test "a morning starts afresh if its launches finish it, or one of them rolls back" {
  var progress = Progress {}
  launches = to_launches(each("4S 7S", "4S 7S 8S", "7S 4S"))
  progress.keep_move(first_day.title, History(launches, to_launches(each("", "8S"))), [])
  expect progress.resume(first_day).is_empty() and progress.under_way(mornings.all) is none
}

test "a plan alone makes a morning half played, even if it's blocked or would finish it" {
  var progress = Progress {}
  plan = to_launches(each("4S 7S 8S", "7S 4S"))
  progress.keep_move(first_day.title, History([], plan), [])
  expect progress.resume(first_day) == History([], plan) and progress.under_way(mornings.all) == 0
}
