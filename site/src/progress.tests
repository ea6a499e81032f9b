import ./circuit { Strength }
import ./mornings

const first_day = mornings.all[0]

fn scenic(strengths: [Strength]) -> List<Launch> {
  strengths.map(strength => Launch { strength, branch: :scenic })
}

test "of two mornings that are half played, both are kept, and the later is under way" {
  var progress = Progress {}
  progress.keep(first_day.title, scenic([4, 1]), scenic([2]), [])
  progress.keep(mornings.all[5].title, scenic([8]), [], [])
  expect progress.resume(first_day) == History(scenic([4, 1]), scenic([2]))
  expect progress.under_way(mornings.all) == 5
}

test "a morning starts afresh if its launches finish it, or one of them rolls back" {
  var progress = Progress {}
  launches = each(scenic([4, 7]), scenic([4, 7, 8]), scenic([7, 4]))
  progress.keep(first_day.title, launches, each(scenic([]), scenic([8])), [])
  expect progress.resume(first_day).is_empty() and progress.under_way(mornings.all) is none
}

test "a plan alone makes a morning half played, even if it's blocked or would finish it" {
  var progress = Progress {}
  plan = each(scenic([4, 7, 8]), scenic([7, 4]))
  progress.keep(first_day.title, [], plan, [])
  expect progress.resume(first_day) == History([], plan) and progress.under_way(mornings.all) == 0
}
