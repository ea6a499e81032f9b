// Steps and questions that the page tests share.
import test_tabs { BoundingBox, BrowserTab, css, open_blank_tab, wait }
import ./line { Line }
import ./lines
import ./mornings
import ./notation { to_launch }
import ./point { Point }

// Tests run much faster with fewer frames, and without sound, which needs a real browser.
pub fn open_game(browser: Str = "tab", has_touch: Bool = false) -> BrowserTab {
  tab = open_blank_tab(browser: browser)
  if has_touch { tab.add_touch_screen() }
  tab.visit("/")
  tab.set_frame_rate(20)
  tab.click("Sound")
  tab
}

pub fn open_rush_hour() -> BrowserTab {
  tab = open_game()
  pick_morning(tab, "Rush Hour")
  tab
}

pub data Device { width: Int, height: Int, has_touch: Bool = false }

pub const laptop = Device { width: 1280, height: 800 }
pub const phone = Device { width: 360, height: 640, has_touch: true }

// Loads the page at the device's size, with reduced motion, so that there's no ride to wait for.
pub fn open_on(device: Device) -> BrowserTab {
  tab = open_game(has_touch: device.has_touch)
  tab.resize(device.width, device.height)
  tab.set_reduced_motion(true)
  tab.reload()
  tab
}

// What the page calls a morning, such as "12. Rush Hour".
pub fn heading(title: Str) -> Text {
  number = mornings.all.find_where(morning => morning.title == title) else panic("no such morning")
  "{number + 1}. {title}"
}

pub fn pick_morning(tab: BrowserTab, title: Str) {
  tab.click(css("#mornings"))
  tab.click(css(".morning strong", text: heading(title)))
}

// Sets the controls to a launch such as "6E".
pub fn aim(tab: BrowserTab, word: Str) {
  choice = to_launch(word)
  tab.click("Strength {choice.strength}")
  tab.click(choice.branch.label)
}

// Makes launches such as "6E 3S", and lets each ride end.
pub fn launch(tab: BrowserTab, words: Str) {
  for word in words.words() {
    aim(tab, word)
    tab.click(css("#launch"))
    wait(5s)
  }
}

pub fn pencil(tab: BrowserTab, words: Str) {
  for word in words.words() {
    aim(tab, word)
    tab.click("Pencil")
  }
}

// Selects one of the timetable's entries, counting from 1.
pub fn select(tab: BrowserTab, number: Int) {
  tab.click(css(".entries li:nth-child({number}) .entry"))
}

// How many are at work, the launches, and par.
pub fn score(tab: BrowserTab) -> List<Text> { tab.texts(css(".score dd")) }

// The company of the person who's drawn inside `selector`, or "-" if there's nobody.
pub fn person_in(tab: BrowserTab, selector: Str) -> Text {
  person = css("{selector} .person")
  if tab.count(person) == 0 { "-" } else { tab.attribute(person, "data-company") else "?" }
}

// The company of each car's rider, from the lead car back, with "-" for an empty car. When a
// car is under another's outline, its rider is drawn only in its own.
pub fn riders(tab: BrowserTab) -> List<Text> {
  List.filled_by(tab.count(css(".scene > .train .car")), car => {
    is_covered = tab.count(css(".covered[data-car='{car}']")) == 1
    layer = if is_covered { ".ghost" } else { ".scene > .train" }
    person_in(tab, "{layer} [data-car='{car}']")
  })
}

pub fn car_position(tab: BrowserTab, car: Int) -> Text? {
  tab.attribute(css(".scene > .train [data-car='{car}']"), "transform")
}

pub fn ghost_position(tab: BrowserTab, car: Int) -> Text? {
  tab.attribute(css(".ghost [data-car='{car}']"), "transform")
}

// The place in the picture that a position's text stands for.
pub fn to_point(position: Text?) -> Point {
  transform = position else panic("it isn't drawn")
  inside = transform.replace("translate(", "").replace(")", "")
  numbers = inside.split(' ').list().filter_map(word => word.to_float())
  Point { x: numbers[0], y: numbers[1] }
}

pub fn forecast(tab: BrowserTab) -> Text { tab.texts(css(".forecast")).join("") }

// What each of the timetable's entries shows.
pub fn entries(tab: BrowserTab) -> List<Text> { tab.texts(css(".entry")) }

// The timetable, written as "6E 1e", where a small letter means that it's pencilled.
pub fn listed(tab: BrowserTab) -> Text {
  made = tab.count(css(".entry:not(.pencilled)"))
  var words = List<Text>()
  for turn, entry in entries(tab) {
    word = "{Char(entry[0])}{Char(entry[2])}"
    words.push(if turn < made { word } else { word.lower_ascii() })
  }

  words.join(" ")
}

// The launch that the controls show, written as "6E".
pub fn chosen(tab: BrowserTab) -> Text {
  strength = tab.texts(css(".strengths [aria-pressed='true']")).join("")
  branch = tab.texts(css(".junction [aria-pressed='true']")).join("")
  "{strength}{Char(branch[0])}"
}

pub fn selected(tab: BrowserTab) -> List<Text> { tab.texts(css(".entry[aria-pressed='true']")) }

pub fn summary(tab: BrowserTab) -> Text { tab.texts(css(".summary")).join("") }

// Where a car is drawn when it's beside an office.
pub fn halt_position(office: Int, line: Line = lines.old_town) -> Text {
  "translate({line.halts[office].at.svg()})"
}

pub fn is_inside(box: BoundingBox, outer: BoundingBox) -> Bool {
  outer.x <= box.x <= outer.x + outer.width - box.width
    and outer.y <= box.y <= outer.y + outer.height - box.height
}

// How many times larger the city is drawn than when all of it shows.
pub fn scale(tab: BrowserTab) -> F64 {
  tab.bounding_box(css(".scene")).width / tab.bounding_box(css("#stage")).width
}

pub fn is_in_frame(tab: BrowserTab, target: Str) -> Bool {
  frame = tab.bounding_box(css("#stage"))
  tab.bounding_boxes(target).all(box => is_inside(box, frame))
}

pub fn middle_of(tab: BrowserTab, target: Str) -> Point {
  box = tab.bounding_box(target)
  Point { x: box.x + box.width / 2.0, y: box.y + box.height / 2.0 }
}

// A quick hand comes down on the same spot of the screen, whatever has moved since.
pub fn press_at(tab: BrowserTab, device: Device, spot: Point) {
  if device.has_touch {
    tab.finger_down(css("main"), spot.x, spot.y)
    tab.finger_up()
  } else {
    tab.point_at(css("main"), spot.x, spot.y)
    tab.pointer_down()
    tab.pointer_up()
  }

  wait(200ms)
}

// Opens the picker, and returns what it says of a morning, such as "Par 2, your best 3".
pub fn picker_note(tab: BrowserTab, title: Str) -> Text {
  tab.click(css("#mornings"))
  tab.texts(css(".morning", showing: heading(title))).join("").replace(heading(title), "").trim()
}
