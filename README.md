# The Office Roller Coaster

This is a puzzle about getting a city to work on one long coaster train. Every car halts beside a different office and all the doors open together, so the trick is to find stops that serve several people at once. The goal is to deliver everybody in few launches. There are twelve puzzles, called mornings, on four tracks.

It's a web page of HTML and SVG, written in Stet. Stet's pages are experimental, and this one has been tried only in Chromium.

## Starting it

Run this in the project's folder, and open http://127.0.0.1:8080. It needs Node 22.15 or later.

    stet run --watch

## How to play

Each worker wears their office's logo. You choose a strength and a branch, and an outline of the train previews where it would stop and who would get on and off. The sentence under the picture, the forecast, adds them up. Then you press Launch.

In a fresh browser, the page opens at First Day. Here is how to finish it at par:

1. Choose strength 4. The forecast is "At this stop, 3 riders step out, 2 workers board."
2. Press Launch, and wait for the doors to close. Now 3 of 5 are at work.
3. Choose strength 7 and Scenic. The forecast is "At this stop, 2 riders step out."
4. Press Launch. The result says "A perfect commute!", and has three stars.

You can also choose by clicking a numbered halt or the arrow at the junction, or play by keyboard.

| Key | What it does |
|-|-|
| 1 to 8, ← and → | Sets the strength |
| B | Switches the branch |
| L, or Space after any of these keys | Launches, lines up the next launch, or runs the plan |
| P | Pencils in the chosen launch |
| Tab from Launch, then Enter | Selects an entry of the timetable |
| Delete or Backspace | Removes the selected entry |
| Z, R, H | Undoes, restarts, or gives a hint |

Only the arrows repeat when they're held. The letter keys need a Latin layout.

## The rules

### The train and the workers

- A morning starts with the lead car at the depot, where the doors open as at any stop. It ends as soon as a ride stops with nobody left waiting or riding.
- A launch takes the train one office for each unit of strength, by the chosen branch if it passes the junction.
- The cars keep their order, each one office behind the next. Switching the junction never splits the train.
- A car seats one. A rider never changes car, and steps out exactly when it stops beside their own office.
- Riders step out first, so a seat can be left and taken at one stop. A waiting worker then boards if the car directly beside them is empty. Of two who wait together, the one on the right boards, and the preview tags the other FULL.

### Hills

- A hill's sign gives the least strength that clears it, however far off the launch begins. Only the lead car has to get over, and a launch that ends before the crest just stops.
- A weaker launch rolls back from the first hill that's too steep for it. It changes nothing, and isn't counted.
- Weak strengths are marked on the controls. While the train is busy, they're marked from the stop where its ride ends.
- A weak launch is previewed rolling back, and the button reads Try anyway while the train stands with that preview.
- Trying it takes a fresh press. A press isn't fresh if it began while the train was busy, or comes within 0.4 seconds of a press that was made then.

### Mornings and stars

- Par is the fewest launches possible, and earns three stars. Up to twice par earns two, and any other finish earns one. Undo and hints are free.
- Only a launch that has been ridden counts, and it counts as the train stops.
- Every morning is open from the start. The page opens at the one that you were last on if it's half played. Otherwise it opens at the first that's unfinished, or else the first that's above par.
- Restart, picking another morning and a reload each call off any ride, run or lined-up launch, and let go of the selected entry. Picking the morning that's under way doesn't.

### Lining up the next launch

The train is busy while it's moving or its doors are open. Launch then lines up the chosen launch, and the forecast ends with, say, "Next: 7 Scenic." It sets off by itself as soon as the train is ready, and leaves the controls as you last set them.

- Only one launch is lined up. Pressing Launch again replaces it, but just choosing doesn't.
- A press never redirects the ride that's under way. One within 0.4 seconds of any ride setting off is ignored, unless that ride has been called off, so a double click launches once.
- If it would roll back, its "Next:" is red, and it doesn't set off. When the train is ready, the launch leaves the line and goes onto the controls, where it's previewed like any weak launch.
- It's neither saved nor listed in the timetable until it has been ridden.
- The end of the morning drops it. Nothing can be lined up after that, or during a run of the plan.

### Planning

The timetable lists the launches made, and then those pencilled in, which are dashed and are called the plan. Each entry shows its strength, its branch, and how many step out and board. A summary says how far the plan gets. The timetable can't be edited while the train is busy.

- Pencil adds the chosen launch at the end, without a ride. You aim on from that stop, and the city is drawn as a blueprint of how things would stand.
- Pencil refuses a launch that would roll back, and any launch after a plan that's blocked or delivers everybody. It says why.
- Selecting an entry previews it from the stop before. A strength, a branch or a hint then changes it in place, even to a weak launch, and Remove takes it out. Remove or Pencil lets go of it, and you aim from the plan's end again. Selecting it again doesn't let go.
- Selecting a made launch first takes it and all later ones back into pencil, even in a finished morning.
- After a change, the later entries keep their strength, branch and order, and are worked out afresh. The first that would roll back is marked, and blocks the plan, which ends at the stop before it.
- Entries after a block, or after everybody is at work, are greyed. They can be selected, changed and removed, but have no preview, weak strengths or hint.
- With a plan, Run plan takes the place of Launch. A run lets go of the selected entry, rides the entries from the first, and lasts until its last doors close. It halts before a block, and selects that entry. If the morning ends, leftover entries go.

### Hints

- A hint sets the controls to the next launch of a solution, from the stop that you're aiming from. It says how many launches the morning will take in all, counting the entries before that stop.
- While you follow a morning's hints, by riding or pencilling, that total may fall but never rises, whatever is reloaded or played in between.
- Hints followed from the start reach par. From elsewhere, they may not be the very shortest way.

### Undo and Restart

Undo does the first of these that applies:

1. It drops a launch that's lined up.
2. It ends a run, takes nothing back, and selects the next entry. A ride that it calls off stays pencilled.
3. It calls off a ride that's still rolling.
4. It removes the last entry, pencilled or made, and lets go of the selected one. It never takes back a change to an entry.
5. It takes back a Restart, so that the launches and the plan return and are saved again.

Restart drops both the launches and the plan. It can be undone until a new launch counts or is pencilled, any morning is picked, even the same one, or the page is reloaded. Restarting a finished morning leaves nothing to undo.

### Saving

- The browser keeps your best result in each morning, whatever you take back afterward. It also keeps the launches, the plan and the last hint's solution of each morning that's half played.
- Each move is saved at once. Of two tabs that play the same morning, the one that moved last is kept. A hint isn't a move, so it never replaces what another tab has saved since.

### The picture

- Each outline is drawn full size at its own halt. Where a car stands now, the outline is unfilled, so that the car shows through and still looks like part of the train. That car's rider is then shown only in their own outline, so each halt shows just who would end up at it.
- With reduced motion, the train arrives without travelling. A weak launch's outline stands where it would stall. If it's tried, the train stands there for a moment, and is then back.

### Zooming

- A laptop shows the whole city. A phone is a window under 600 pixels wide, or one that's at most 980 by 480. It draws the city at up to twice that scale, and zooms out just far enough to show every outlined car, its office and its tags. For a weak launch, it shows the whole outline where it stalls, and the hill's sign.
- Once you zoom by hand, your zoom stands, following the lead car, until you pick any morning or reload. A drag without a zoom lasts only until the preview or the frame changes.
- Moving or zooming the picture never changes the chosen launch or the timetable. While it's zoomed in and has the focus, the arrow keys only move it, and do nothing at its edge.
- Each click or tap on a halt or the junction's arrow does its own job, however quick, and never zooms. The picture then waits 0.4 seconds before it follows, so that a second tap lands on the same one. A double click anywhere else zooms.

### The window

- The page fits any window down to 320×454 or 568×270, however tall, with the browser's text at up to 24 pixels. Every control is whole, and no word outside the picture is covered or runs into another, on the page or in its dialogs.
- With the usual text of 16 pixels, only the timetable's entries scroll, keeping the current one in view. On a short screen, the title and the headings give their room to the picture.
- With larger text, the controls are laid out as for a window that's narrower in proportion. The page scrolls up and down, but never sideways, rather than give the picture less than three tenths of the window's height, or five times the text's size.

## What is proved

The proofs are about the functions that work out moves, previews, hints and saves. They hold for any workers, and for any track whose main line is at least as long as the train and as the strongest launch. They don't show that nothing panics.

- **The train and the workers** follow the rules under that heading, apart from how they're drawn. A morning starts with all of its workers and no launches counted. No two cars halt beside the same office, nobody is lost, nobody leaves work, and nobody jumps a queue.
- **A launch rolls back** exactly when it would take the lead car over a hill that needs more strength. It does so at the first such hill, and changes nothing. Full strength always gets through.
- **A preview** goes by the very rules of a real launch. It knows where each car would stop, who would step out, who would board and how many would find each car full, or else the hill where the train would stall.
- **A hint** comes from a solution that delivers everybody with no launch rolling back. That's checked each time that a hint is given, as the search isn't proved. If you follow a hint, and the page remembers the rest of its solution, there's another until the morning is over, and its total is no higher.
- **The timetable** works out each entry from where those before it leave the train, until one would roll back or everybody is at work. Its next ride is just what really launching would do, and counting that ride changes no entry.
- **A launch can be pencilled in** exactly when the plan isn't blocked, somebody is left to deliver, and the launch wouldn't roll back.
- **Pencilling, changing or removing an entry** alters neither the launches that count nor any other entry. Taking launches back into pencil keeps every entry.
- **Undo's steps 4 and 5** take off just the last entry, or give back exactly what one or more Restarts dropped. There's nothing to give back once a new launch counts or is pencilled, or if the morning was finished.
- **Saving** keeps the better of a morning's old and new results. A move replaces all that's saved of that morning's progress. A hint saves only its solution, and only if the saved timetable is the one that it was asked in. None of them touches another morning.

Only one thing is proved about the page itself: it never starts a ride that would roll back from a plan, or from a launch that was lined up. No proof shows that the page calls the proved functions at the right moment and from the right stop, or that it adds up and shows their answers truly, or that it gets back what was saved.

## What is only tested

Every other rule above is only tested, by worked examples and in these ways:

- **What's drawn and said.** All twelve mornings are played on the page beside a plain model of the game, comparing the cars, riders, queues, score, outlines, tags and forecast. One morning on each track also previews all sixteen choices at every stop. Rolling back is tested at each of the eight hills, with and without reduced motion.
- **Playing.** Random sessions of planning, lining up, Undo, Restart, reloading and changing morning are compared with plain models. So are the strengths that are marked weak at each stage of a ride.
- **The mornings.** A search of every way to play shows that each par can be met and can't be beaten. The train can get from any stop to any other, each trip joins two different offices, and no two mornings share a title, by which they're saved.
- **Hints.** There's a first hint after random play, and the page remembers its solution through reloads, other mornings and another tab's hints.
- **The picture.** The cars are evenly spaced to within 2%, no outline at a stop covers a desk, a logo or a tag, and the junction's arrow can be clicked from every stop. Every preview fits each of 20 sizes of frame, and the lead car stays in view during every ride. Previews are also measured in Chromium, along each morning's way to par.
- **Zooming.** Random keys, buttons, double clicks, drags and pinches leave the choice and the timetable alone, on a laptop and a phone. On each track, quick clicks and taps in the picture do just what the buttons do.
- **The window.** Every morning is measured in 21 sizes of window. test/fit.mjs also measures each word of the built page and its dialogs, with text of 16 and 24 pixels, with and without touch. slow/fit.sh does so for every morning and ten sizes of text. Only Liberation Sans has been measured.

That a car under an outline looks like part of the train was only checked by eye. Nothing checks how the sounds sound, the colors, or the way that people walk through the doors.

    stet prove           # proves the claims
    stet test            # runs the tests, some in Chromium, in about 15 minutes
    stet test --scripts  # also runs test/fit.mjs

## The code

The code is in site/src, where a .css file styles the views of the .stet file that has its name. site/style.css has the shared colors, and site/layouts.css has all that changes with the window's size.

| Job | Files |
|-|-|
| The rules, with their claims | circuit, doors, commute, history, timetable, record, progress |
| Previews and hints, with their claims | ride, solution |
| The search for a solution | solver |
| Tracks and puzzles | line, lines, morning, mornings, company, skyline, point |
| The open morning, and what the browser keeps | game, saves |
| What the train is doing | phase, driving, motion, timing, sound |
| What the player does | aiming, presses, planning, hints, undoing, picking, keys |
| The picture | scene, city, track, offices, train, person, preview |
| The picture's frame | stage, zooming, following, gestures, camera |
| The rest of the page | app, forecast, console, entries, results, help |

Each .tests file is named for its subject. They share the steps in driver.tests, and write launches as "6E 3S" by notation.tests. The plain model is in model.tests, and planning_sessions.tests and lining_up_sessions.tests add their own rules to it.

The page uses Stet's look, icons, dialog, shortcuts, tooltips and zoomable. It leaves out these parts:

- It has no toasts, because the forecast has to stay in one place beside the controls.
- It has no tabs, because all twelve mornings fit in one dialog.
- It doesn't need extra/undo, because the game is replayed from its list of launches.
- The timetable has to fit in 36 pixels of height, so it can't be an extra/data_table, whose rows become cards on a phone. Its entries are never reordered, so it doesn't need extra/sortable.
