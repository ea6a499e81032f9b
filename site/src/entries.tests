import test_tabs { becomes_true, css }
import ./driver { entries, is_inside, launch, open_game, open_rush_hour }

with test_tabs

test "the timetable lists each launch that counts, with how many stepped out and boarded" {
  set_time_limit(120s)
  tab = open_rush_hour()
  expect entries(tab).is_empty()
  launch(tab, "5E 6E 1E 3S")
  expect entries(tab) == ["6 Express 1 out, 2 in", "1 Express 3 out, 2 in", "3 Scenic 4 out, 3 in"]
  tab.click("Undo")
  expect entries(tab) == ["6 Express 1 out, 2 in", "1 Express 3 out, 2 in"]
}

test "a long timetable scrolls to its latest launch" {
  set_time_limit(120s)
  tab = open_game()
  tab.set_reduced_motion(true)
  tab.resize(320, 568)
  for _ in 0..7 {
    launch(tab, "8E")
    expect is_inside(
      tab.bounding_box(css(".entries li:last-child")),
      tab.bounding_box(css(".entries")),
    )
  }
}

test "a long timetable follows a run, entry by entry" {
  set_time_limit(120s)
  tab = open_game()
  tab.set_reduced_motion(true)
  tab.resize(320, 568)
  driver.pencil(tab, "8E 8E 8E 8E 8E 8E")
  tab.click("Run plan")
  for turn in 0..6 {
    entry = css("#entry-{turn} [aria-current='step']")
    expect becomes_true(2s, () => tab.count(entry) == 1)
    expect is_inside(tab.bounding_box(entry), tab.bounding_box(css(".entries")))
  }
}
