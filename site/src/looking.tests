// Looking round the city, by moving and zooming the picture.
import test_tabs { BrowserTab, css, wait }
import ./driver { listed, open_game, open_rush_hour, pencil, select, selected, summary }

with test_tabs

const frame = css(".zoomable-frame")

fn click_the_sky(tab: BrowserTab) {
  tab.point_at(frame, 5.0, 5.0)
  tab.pointer_down()
  tab.pointer_up()
  wait(1s)
}

test "the arrows take a zoomed picture to each edge, and leave the selected entry alone" {
  set_time_limit(120s)
  tab = open_rush_hour()
  tab.resize(1366, 768)
  pencil(tab, "6E 1E 3S 6E 1E 8E 6E")
  select(tab, 3)
  tab.click("Zoom in")
  click_the_sky(tab)
  for _ in 0..20 { tab.press("right") }
  wait(1s)
  expect selected(tab) == ["3 Scenic 4 out, 3 in"] and tab.is_focused(frame)
  expect tab.bounding_box(css(".scene")).x.is_near(-1366.0, 1.0)
  tab.key_down("left")
  for _ in 0..40 {
    wait(50ms)
    tab.key_repeat("left")
  }

  tab.key_up("left")
  wait(1s)
  expect selected(tab) == ["3 Scenic 4 out, 3 in"] and tab.is_focused(frame)
  expect tab.bounding_box(css(".scene")).x.is_near(0.0, 1.0)
  for _ in 0..2 {
    expect listed(tab) == "6e 1e 3s 6e 1e 8e 6e"
    expect summary(tab) == "Plan: 16 of 16 at work after 7 launches."
    tab.reload()
  }
}

test "the arrows set the strength unless the picture is zoomed in and has the focus" {
  set_time_limit(120s)
  tab = open_game()
  tab.resize(1366, 768)
  tab.click("Zoom in")
  click_the_sky(tab)
  for _ in 0..12 { tab.press("right") }
  expect driver.chosen(tab) == "1E"
  tab.click("Show all")
  tab.press("right")
  expect driver.chosen(tab) == "2E"
  click_the_sky(tab)
  tab.press("right")
  expect driver.chosen(tab) == "3E"
  tab.click("Zoom in")
  tab.press("right")
  expect driver.chosen(tab) == "4E"

  // The other keys always reach the game.
  click_the_sky(tab)
  tab.press("7")
  expect driver.chosen(tab) == "7E"
}
