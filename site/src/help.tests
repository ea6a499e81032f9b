import test_tabs { css }
import ./driver { is_inside, open_game }

with test_tabs

test "the help explains planning and lining up, and opens at its beginning on any screen" {
  set_time_limit(120s)
  tab = open_game()
  for (width, height) in [(320, 568), (568, 320), (1280, 720)] {
    tab.resize(width, height)
    tab.click("How to play")
    expect tab.has_text(css(".help"), "Nothing pencilled counts until you press Run plan.")
    expect tab.has_text(css(".help"), "While the train is busy, Launch lines up your next launch")
    expect is_inside(tab.bounding_box(css(".help h2")), tab.bounding_box(css(".help")))
    tab.click("All aboard")
  }
}
