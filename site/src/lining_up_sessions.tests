// Random sessions of lining up launches, beside a plain model that's written from README.md.
import random
import test_tabs { BrowserTab, becomes_true, css, wait }
import ./circuit { Launch }
import ./driver { forecast, listed, open_game, pick_morning, score }
import ./model { Model }
import ./mornings
import ./notation { random_launch, written }

with test_tabs

// These have the most hills, and the most workers.
const numbers = [6, 11]
const gentlest = Launch { strength: 1, branch: :express }

// `made` has the launches of the morning that's open, and `elsewhere` those of the other one.
data Session {
  side: Int = 0,
  made: List<Launch> = [],
  elsewhere: List<Launch> = [],
  dropped: List<Launch> = [],
  choice: Launch = gentlest,
  rolling: Launch? = none,
  are_doors_open: Bool = false,
  has_just_set_off: Bool = false,
  next: Launch? = none,
}

fn Session.title(self) -> Text { mornings.all[numbers[@side]].title }

fn Session.is_busy(self) -> Bool { @rolling is not none or @are_doors_open }

fn Session.model(self) -> Model {
  var model = Model(mornings.all[numbers[@side]])
  for launch in @made { _ = model.launch(launch) }
  model
}

fn Session.previews_a_roll_back(self) -> Bool {
  not @is_busy() and @model().hill_in_the_way(@choice) is not none
}

fn Session.press_launch(edit self) {
  if not @is_busy() {
    (@rolling, @has_just_set_off) = (@choice, true)
  } else if not @has_just_set_off {
    @next = @choice
  }
}

// The train stops, or gets back from a hill, or its doors close.
fn Session.carry_on(edit self) {
  if @rolling.take() is some(ridden) and @model().hill_in_the_way(ridden) is none {
    @made.push(ridden)
    @dropped.clear()
    @are_doors_open = true
  } else {
    @are_doors_open = false
    if @next.take() is some(next) {
      if @model().hill_in_the_way(next) is none { @rolling = next } else { @choice = next }
    }
  }

  @has_just_set_off = @rolling is not none
}

fn Session.undo(edit self) {
  if @next.take() is not none { return }
  @are_doors_open = false
  if (@rolling.take() else @made.pop()) is some(last) {
    @choice = last
  } else {
    @made = replace(edit @dropped, [])
  }
}

type Step = aim | launch | pause | carry_on | undo | restart | same_morning | other_morning | reload

// Most steps keep the train going, so that one ride often follows another.
const steps: List<Step> = List.filled(10, Step.launch)
  + List.filled(12, Step.carry_on)
  + List.filled(5, Step.aim)
  + List.filled(5, Step.pause)
  + [Step.undo]
  + Step.all

fn take_step(tab: BrowserTab, edit session: Session, step: Step, choice: Launch) {
  (side, made, elsewhere) = (session.side, copy session.made, copy session.elsewhere)
  match step {
    :aim => {
      driver.aim(tab, written(choice))
      session.choice = choice
    }
    :launch => {
      // Trying a weak launch takes a fresh press. lining_up.tests has those that aren't.
      if session.previews_a_roll_back() { wait(450ms) }
      tab.press("l")
      session.press_launch()
    }
    :pause => if session.has_just_set_off {
      wait(450ms)  // The shortest ride takes longer than this.
      session.has_just_set_off = false
    }
    :carry_on => if session.is_busy() {
      before = forecast(tab)
      expect becomes_true(3s, () => forecast(tab) != before)
      session.carry_on()
    }
    :undo => {
      tab.press("z")
      session.undo()
    }
    :restart => {
      tab.press("r")
      dropped = if made.is_empty() { copy session.dropped } else { made }
      session = Session { side, elsewhere, dropped }
    }
    :same_morning => {
      pick_morning(tab, session.title())
      session.dropped.clear()
    }
    :other_morning => {
      session = Session { side: 1 - side, made: elsewhere, elsewhere: made }
      pick_morning(tab, session.title())
    }
    :reload => {
      tab.reload()
      pick_morning(tab, session.title())
      session = Session { side, made, elsewhere }
    }
  }
}

fn expect_shown(tab: BrowserTab, session: Session) {
  model = session.model()
  expect score(tab)[..2] == ["{model.at_work} of {model.morning.trips.size}", "{session.made.size}"]
  expect listed(tab) == session.made.map(written).join(" ")
  expect tab.texts(css(".next")).join("")
    == (session.next.map(next => "Next: {next.strength} {next.branch.label}.") else "")
  expect (tab.count(css(".ghost")) == 0) == session.is_busy()
  is_previewed_weak = session.previews_a_roll_back()
  expect (tab.count(css(".rolling-back")) == 1) == is_previewed_weak
  expect tab.texts(css("#launch")) == [if is_previewed_weak { "Try anyway" } else { "Launch" }]
  expect (tab.count(css(".train.open")) == 1) == session.are_doors_open
  expect tab.attribute("Strength {session.choice.strength}", "aria-pressed") == "true"
  expect tab.attribute(session.choice.branch.label, "aria-pressed") == "true"
}

// The strongest launch that would roll back from where the train will end up.
fn Session.weak_launch(self) -> Launch? {
  var coming = @model()
  if @rolling is some(ridden) { _ = coming.launch(ridden) }
  launches = List.filled_by(8, i => Launch { strength: i + 1, branch: :scenic })
  launches.last_where(launch => coming.hill_in_the_way(launch) is not none)
}

test "whenever the player presses, just the launches that the model has are lined up and made" {
  set_time_limit(600s)
  var dice = random.new(each(0..3)), session = Session {}, followed_on = 0, held_back = 0
  tab = open_game()
  tab.set_frame_rate(4)
  pick_morning(tab, session.title())

  // A session lasts until this many lined-up launches have set off from a stop, and have stayed.
  while followed_on < 5 or held_back < 2 {
    step = steps[dice.below(steps.size)]
    choice = random_launch(edit dice)

    // Left to chance, a weak launch is seldom lined up.
    if step is :launch and session.is_busy() and held_back < 2 {
      if session.weak_launch() is some(weak) { take_step(tab, edit session, :aim, weak) }
    }

    if step is :carry_on and session.are_doors_open and session.next is some(next) {
      if session.model().hill_in_the_way(next) is none { followed_on += 1 } else { held_back += 1 }
    }

    take_step(tab, edit session, step, choice)
    expect_shown(tab, session)
  }
}
