// Random sessions of planning, beside a plain model that's written from README.md.
import random
import test_tabs { BrowserTab, css, wait }
import ./circuit { Launch }
import ./driver { car_position, entries, halt_position, open_game, pick_morning, score, summary }
import ./model { Model }
import ./morning { Morning }
import ./mornings
import ./notation { random_launch, written }

with test_tabs

// The first `made` of the entries have been ridden. `dropped` is what Undo would bring back.
data Session {
  morning: Morning,
  entries: List<Launch> = [],
  made: Int = 0,
  selected: Int? = none,
  choice: Launch = gentlest,
  dropped: (List<Launch>, Int)? = none,
}

const gentlest = Launch { strength: 1, branch: :express }

fn is_over(model: Model) -> Bool { model.at_work == model.morning.trips.size }

// Plays as many of the first `count` entries as can be, and says what each should show.
fn Session.play(self, count: Int) -> (Model, List<Text>) {
  var model = Model(@morning), shown = List<Text>()
  for turn, launch in @entries[..count] {
    var note = "not reached"
    if model.launches == turn and not is_over(model) {
      doors = model.launch(launch)
      out = doors.count(door => door.left is not none)
      boarded = doors.count(door => door.boarded is not none)
      note = if doors.is_empty() { "rolls back" } else { "{out} out, {boarded} in" }
    }

    shown.push("{launch.strength} {launch.branch.label} {note}")
  }

  (model, shown)
}

fn Session.select(edit self, turn: Int) {
  @made = min(@made, turn)
  @selected = turn
  @choice = @entries[turn]
}

// Adds the chosen launch at the end, if it could be ridden from there.
fn Session.append(edit self) {
  (end, _) = @play(@entries.size)
  if end.launches < @entries.size or is_over(end) { return }
  if end.hill_in_the_way(@choice) is not none { return }
  @entries.push(@choice)
  @dropped = none
}

fn Session.launch(edit self) {
  if @made == @entries.size { @append() }
  (end, _) = @play(@entries.size)
  if end.launches > @made { @choice = @entries[end.launches - 1] }
  @made = end.launches
  @selected = none
  if is_over(end) { @entries.truncate(@made) }
  if @made < @entries.size { @select(@made) }
}

fn Session.undo(edit self) {
  if @entries.pop() is some(last) { @choice = last }
  if @dropped.take() is some(dropped) { (@entries, @made) = dropped }
  @made = min(@made, @entries.size)
  @selected = none
}

fn Session.restart(edit self) {
  var fresh = Session { morning: @morning, dropped: @dropped }
  if not @entries.is_empty() and not is_over(@play(@made).0) { fresh.dropped = (@entries, @made) }
  self = fresh
}

type Step = aim | pencil | select | remove | launch | undo | restart | reload

const steps: List<Step> = [
  :aim, :aim, :aim, :aim, :pencil, :pencil, :pencil, :pencil, :pencil, :pencil, :select, :select,
  :remove, :launch, :launch, :undo, :undo, :restart, :reload,
]

fn expect_shown(tab: BrowserTab, session: Session) {
  (end, shown) = session.play(session.entries.size)
  workers = session.morning.trips.size
  expect entries(tab) == shown
  expect tab.count(css(".pencilled")) == session.entries.size - session.made
  expect score(tab)[..2]
    == ["{session.play(session.made).0.at_work} of {workers}", "{session.made}"]
  expect driver.selected(tab)
    == if session.selected is some(turn) { shown[turn..=turn] } else { shown[..0] }
  launches = end.launches.with_noun("launch", "launches")
  planned = "Plan: {end.at_work} of {workers} at work after {launches}."
  expect summary(tab) == if session.made < session.entries.size { planned } else { "" }

  (pictured, _) = session.play(session.selected else session.entries.size)
  expect car_position(tab, 0) == halt_position(pictured.train[0], line: session.morning.line)
  expect tab.count(css(".waiting")) == pictured.waiting.size
}

test "whatever the player does, the timetable, the score and the picture are as the model has them" {
  set_time_limit(300s)
  var dice = random.new(each(0..3))

  // These have the most hills, and the most workers.
  var session = Session { morning: mornings.all[each(6, 11)] }
  tab = open_game()
  tab.set_frame_rate(1)
  pick_morning(tab, session.morning.title)
  for _ in 0..100 {
    match steps[dice.below(steps.size)] {
      :aim => {
        session.choice = random_launch(edit dice)
        driver.aim(tab, written(session.choice))
        if session.selected is some(turn) { session.entries[turn] = session.choice }
      }
      :pencil => {
        tab.press("p")
        if session.selected.take() is none { session.append() }
      }
      :select => if not session.entries.is_empty() {
        turn = dice.below(session.entries.size)
        driver.select(tab, turn + 1)
        session.select(turn)
      }
      :remove => {
        tab.press("delete")
        if session.selected.take() is some(turn) { _ = session.entries.remove(turn) }
      }
      :launch => {
        tab.press("l")
        wait(6s * (session.entries.size + 1))
        session.launch()
      }
      :undo => {
        tab.press("z")
        session.undo()
      }
      :restart => {
        tab.press("r")
        session.restart()
      }
      :reload => {
        tab.reload()
        if session.entries.is_empty() { pick_morning(tab, session.morning.title) }
        session = Session { ..session, selected: none, choice: gentlest, dropped: none }
      }
    }

    expect_shown(tab, session)
  }
}
