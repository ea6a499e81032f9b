# The Office Roller Coaster

A puzzle about getting a city to work on one long coaster train. Every car halts beside a different office and all the doors open together, so the trick is to find stops that serve several people at once. There are twelve mornings, on four tracks.

It's a page of HTML and SVG, written in Stet. Stet's pages are experimental, and this one has been tried only in Chromium.

    stet run --watch    # serves the page, and needs Node 22.15 or later
    stet prove          # proves the claims
    stet test           # runs the tests, some of them in Chromium
    stet test --scripts # also measures the built page, with large text too

## How to play

Each worker wears their office's logo. Pick a strength and a branch, and an outline of the train shows where it would stop and who would get on and off. Then press Launch. You can also click a numbered halt, or the arrow at the junction. Each click or tap on those does its own job, however quick, and never zooms. A double click anywhere else zooms.

| Key | |
|-|-|
| 1 to 8, ← and → | Set the strength |
| B | Switch the branch |
| L, or Space after any of these keys | Launch, line up the next launch, or run the plan |
| P | Pencil in the chosen launch |
| Delete or Backspace | Remove the selected entry |
| Tab from Launch, then Enter | Select an entry of the timetable |
| Z, R, H | Undo, restart, hint |

Only the arrows repeat when they're held. While the picture is zoomed in and has the focus, they only move it, and do nothing at its edge. Moving or zooming the picture never changes the chosen launch or the timetable.

Par is the fewest launches possible, and earns three stars. Up to twice par earns two. Undo and hints are free. The browser keeps your best results, and the launches, the plan and the last hint's promise of each morning that's half played.

The page fits any window down to 320×454 or 568×270, however tall, with the browser's text at up to 24 pixels. With text above the usual 16 pixels, it may scroll up and down where it has to, but never sideways.

## Lining up the next launch

While the train is moving or its doors are open, Launch lines up the chosen strength and branch, and the forecast ends with "Next: 7 Scenic." That launch sets off by itself as soon as the train is ready, and leaves the controls as you last set them.

- **One that would roll back doesn't set off.** The train stays, the launch is no longer lined up, and the controls take its strength and branch, whatever was chosen since. It's previewed like any weak launch, and only a fresh press of Try anyway tries it.
- **Only one is lined up.** Pressing Launch again replaces it with the current choice. Just choosing a strength or a branch doesn't alter it.
- **One press makes at most one launch,** and never redirects the ride that's under way. A press within 0.4 seconds of the train setting off is ignored, so a double click launches once.
- **Undo drops it,** and does nothing else. Restart, another morning, a reload and the end of the morning drop it too.
- **It counts only once it has been ridden,** and only in the morning where it was lined up. Until then it's neither saved nor listed in the timetable.
- **During a run of the plan,** Launch does nothing.

## Planning

The timetable lists the launches made, and then those pencilled in, which are dashed. Each entry shows its strength, its branch, and how many step out and board. With anything pencilled, it sums up as far as the plan gets. A pencilled launch never counts: only those really ridden change the score, finish a morning or earn stars.

- **Pencil** adds the chosen launch at the end, without a ride. Aiming carries on from that stop, and the city is drawn as a blueprint of how things would stand. Pencil refuses, and says why, a launch that would roll back, and anything after a plan that's blocked or delivers everybody.
- **Select an entry** to preview it from the stop before. A strength, a branch or a hint then changes it in place, even to a weak one, and Remove takes it out. After Remove or Pencil, aiming returns to where the plan ends. Selecting a made launch first takes it and all later ones back into pencil, even in a finished morning. Best results stay.
- **Later entries** keep their strength, branch and order, and are worked out afresh. The first that would roll back is marked, and blocks the plan. Those after a block, or after everybody's at work, are greyed.
- **Run plan** takes the place of Launch. It rides the entries from the first, and each counts as it stops. It halts before a block, and selects that entry. When the morning ends, leftover entries go.
- **During a ride or a run,** the timetable can't be edited. Unless a launch is lined up, Undo ends a run and calls off any ride, whose entry stays pencilled. Restart, another morning or a reload ends it too.
- **Otherwise, Undo** removes the last entry, pencilled or made. Restart drops the plan too, and Undo brings back both parts.
- **A hint** advises from the stop being aimed from, and its total includes the entries before.

## The rules

These are **proved** of the code that makes every move. They hold for any workers, and for any track whose main line is at least as long as the train, and as the strongest launch. The proofs don't show that nothing panics. Nor, but for one rule, do they reach the page: that it uses these rules at the right moment, from the right stop, and shows their answers truly, is only tested.

The train and the workers:

- A launch takes the train one office for each unit of strength, by the chosen branch if it passes the junction.
- The cars keep their order, each exactly one office behind the next, and no two halt beside the same office. Switching the junction never splits the train.
- A rider steps out exactly when their car stops beside their own office, and never changes car. Nobody is lost, and nobody who's at work leaves it.
- A waiting worker boards only the car that's directly beside them, and only if they're first in line. No car holds two people, and no stop leaves someone waiting beside an empty car.
- A launch rolls back exactly when it would take the lead car over a hill that needs more strength, and it does so at the first such hill. It then changes nothing, not even the count of launches. Full strength always gets through.
- A morning starts with the lead car at the depot, no launches counted, and all of its workers. The doors open there by the same rules as at any stop. It's over exactly when nobody is waiting or riding.

Previews and hints:

- The page never starts a ride that would roll back from a plan or from a launch that was lined up. That the only other ride is the one on show when the button is pressed is only tested.
- Previews and hints look ahead by the very rules of a real launch.
- A preview knows where each car would stop, who would step out, who would board and how many would find each car full, or else the hill where the train would stall. Adding those up for the forecast and the timetable is only tested.
- A hint comes from a way to deliver everybody in which no launch rolls back. That's checked each time that a hint is given, as the search isn't proved.
- If you follow a hint and the page remembers the rest of that way, there's another hint until the morning is over, and its total is no higher. Remembering it is only tested.

The timetable:

- Each entry is worked out from where those before it leave the train, until one would roll back or everybody's at work.
- The next ride in the timetable has the same stop, and the same people on and off, as really launching it would. Counting it as made changes no entry.
- A launch can be pencilled in exactly when the plan isn't blocked, somebody is left to deliver, and that launch wouldn't roll back.
- Pencilling, changing or removing an entry leaves the launches that count as they were, and never alters another entry's strength, branch or order. Taking launches back into pencil keeps every entry.

Undo and saving:

- Undo straight after restarting a half-played morning, once or more, gives back exactly its launches and its plan. There's nothing to bring back once a new launch counts or is pencilled, or if the morning was finished.
- Otherwise, with the train standing, Undo takes off just the last entry. What it does while the train is busy is only tested.
- Saving a result keeps the better of that morning's old and new ones. It never loses, changes or invents another morning's.
- Saving a morning's launches, its plan and its last hint's way replaces what was saved for that morning, and touches no other morning's. A hint by itself saves only its way, and only if the saved timetable is the one that it was asked in. Getting them back is only tested.

These are **only tested**.

- What's drawn and said. All twelve mornings are played on the page beside a plain model of the game, comparing the cars, riders, queues and score, and the preview's outline, sentence and OUT, IN and FULL. One morning on each track also previews all sixteen choices at every stop. Along the rails, the cars are drawn evenly spaced to within 2%.
- A weak launch is shown rolling back before it's made. That's tested at each of the eight hills, along with its sign, with and without reduced motion, and for launches that were lined up. So is what counts as a fresh press.
- Which strengths are marked weak. That's compared with the plain model at each stage of random rides, launched and run.
- Each par can be met and can't be beaten, by a search of every way to play. The train can get from any stop to any other. Each trip joins two different offices, and no two mornings share a title, by which their results are saved.
- There's a first hint wherever the player has got to, and the page remembers its way from one hint to the next, through reloads, other mornings and another tab's hints. Hints followed from the start reach par. From elsewhere, a hint may not be the very shortest way.
- The page makes the launch that was chosen, and saves a result only for the morning that was finished. The stars and the keys are only tested too. So is the page's part in Undo and Restart: calling off a ride, saying whether the morning is finished, and ending the chance when a morning is picked.
- The page's part in planning: that a run rides the timetable's rides and counts each only as it stops, that the score and stars go by those alone, which entry is selected, and the numbers and words that are shown. Besides the worked examples, random sessions are compared with a plain model.
- The other rules of lining up a launch. Besides the worked examples, random sessions that press Launch, Undo and the rest at each stage of a ride are compared with a plain model.
- A half-played morning, with its plan, is saved after each move, and picked up again after a reload or a change of morning.
- An outline at a stop is left unfilled exactly where a car stands. That the car then looks like part of the train was only checked by eye.
- At a stop, no outline covers a desk, a logo or a tag. That's worked out for every stop, and measured in Chromium along each morning's way to par.
- A phone shows the whole of every preview. That's worked out for every launch from every stop in 20 sizes of frame, and measured in Chromium all the way round each track, and along each morning's way to par. The lead car stays in view during every ride.
- Moving or zooming the picture leaves the choice and the timetable alone. That's tested with random keys, buttons, double clicks, drags and pinches, on a laptop and a phone, and with short slides of a finger from a halt or the arrow.
- The junction's arrow can be clicked from every stop. On each track, quick clicks and taps on it or on a halt do just what the buttons do. No control covers the forecast.
- With the usual text, the picture, the forecast, the score, the timetable and every control fit together. Only the timetable's entries scroll, keeping the current one in view. That's tested in every morning, and with long plans in two, at 21 sizes of window.
- Every control is whole, and no word is covered or runs into another, on the page and in its dialogs. test/fit.mjs measures each word in the built page, in windows that it draws, with text of 16 and 24 pixels, with and without touch. slow/fit.sh tries every morning and ten sizes of text. Only Liberation Sans has been measured.

How the sounds sound isn't checked at all, and nor are the colors or the way that people walk through the doors.

## What the owner has decided

- A hill goes by the launch's strength alone, and only the lead car has to get over. Its sign gives the least strength that clears it, however far off the launch begins.
- A launch that ends before the crest just stops.
- With reduced motion, a still picture of the stall is enough. A weak launch's outline stands where it would stall. If it's tried, the train stands there for a moment, and is then back.
- A phone, either way up, zooms out just far enough to show every outlined car, its office and its tags. For a weak launch, it shows the whole outline where it stalls, and the hill's sign. A laptop shows the whole city.
- Once you zoom by hand, your zoom stands, following the lead car, until you pick a morning or reload.
- A car under an outline still looks like a car of the train, and it's clear who ends up where.
- On a short screen, the title and the headings give their room to the picture.
- Undo takes back a Restart. It brings back all the launches that were dropped, and the browser keeps them again. Further Undos take them back one at a time.
- That chance lasts until a new launch counts or is pencilled, a morning is picked, or the page is reloaded. Aiming, a hint, a second Restart, and a launch that rolls back, is refused or is called off don't end it.
- Restarting a finished morning leaves nothing to undo, as its result is already recorded.
- Undo removes the last entry, and doesn't take back a change to one.
- Of two tabs that play the same morning, the one that moved last is kept.
- The letter keys need a Latin layout.

## Where the brief was silent

- A weak launch can be tried anyway, to watch it roll back. That's free.
- With reduced motion, the train arrives without travelling.
- A car seats one. Riders step out first, so a seat can be left and taken at one stop. Of two who wait together, the one on the right boards first. The preview tags that one IN, and the other FULL.
- A hint says how many launches the morning will take in all. While a morning's hints are followed, ridden or pencilled, that number may fall, but never rises, whatever is reloaded or played in between.
- Every morning is open from the start. The page opens at the one that you were last on if it's half played, and otherwise at the first that's unfinished, or else the first that's above par.
- A phone is a window under 600 pixels wide, or one that's at most 980 by 480. It draws the city at up to twice the size that would show all of it. Dragging the picture without zooming lasts only until the preview or the frame changes.
- With large text, the controls are laid out as for a window that's narrower in proportion. The page scrolls rather than give the picture less than three tenths of the window's height, or five times the text's size.
- After a tap on a halt or the arrow, the picture waits 0.4 seconds before it follows, so that a second tap lands on the same one.
- Picking the morning that's already under way doesn't interrupt it or drop a lined-up launch, but does count as picking a morning.
- A launch is saved when the train stops. A hint isn't a move, so it never replaces what another tab has saved since.
- When Undo ends a run, the next entry is selected, as at a block, so the picture stays with the train. A run lasts until its last doors close, and Undo takes nothing back before then.
- A greyed entry can be selected, changed and removed. It has no stop before it, so it has no preview, weak strengths or hint.
- A blocked plan ends at the stop before its block, so that's where aiming returns to.
- Undo, Restart, a run, another morning and a reload each let go of the selected entry. Selecting it again doesn't.
- While the train is busy, even in a run, weak strengths are marked from the stop where the ride under way ends, and a weak launch's "Next:" is red. The button reads Try anyway only while the train stands with that launch previewed.
- A press of Try anyway isn't fresh if it began while the train was busy, or comes within 0.4 seconds of a press of Launch that was made then. So neither a held press nor a double click tries a weak launch unseen.
- The 0.4 seconds also follow a lined-up launch's setting off. They end early if the ride is called off, so Launch always works on a standing train.
- The morning ends as its last ride stops. Nothing can be lined up while those doors are open.
- After a short hop, some cars would stop where others stand now. Each outline is drawn full size at its own halt, and is left unfilled over a car, so that the car shows through. That car's rider is then shown only in their own outline, so each halt shows just who would end up at it.

## The code

It's all in site/src.

| | Files |
|-|-|
| The rules, with their claims | circuit, doors, commute, history, timetable, record, progress |
| Forecasts and hints, with their claims | ride, solution |
| The search for a solution | solver |
| Tracks and puzzles | line, lines, morning, mornings, company, skyline, point |
| The page's state | game, phase, aiming, planning, hints, driving, presses, undoing, picking, saves, motion, timing, keys, sound |
| The picture | stage, zooming, following, gestures, camera, scene, city, track, offices, train, person, preview |
| The rest of the page | app, forecast, console, entries, results, help |
| What the tests share | driver.tests, and the plain model in model.tests, to which planning_sessions.tests and lining_up_sessions.tests add their rules |

The page uses Stet's look, icons, dialog, shortcuts, tooltips and zoomable. It leaves out toasts, because the forecast has to stay in one place beside the controls, and tabs, because all twelve mornings fit in one dialog. It also leaves out extra/undo, because the game is replayed from its list of launches, so undoing is just dropping the last, or putting the list back. The timetable is a row of buttons that has to fit in 36 pixels of height, so it leaves out extra/data_table, whose rows become cards on a phone, and extra/sortable, as entries are never reordered.
