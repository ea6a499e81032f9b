# The Office Roller Coaster

A puzzle about getting a city to work on one long coaster train. Every car halts beside a different office and all the doors open together, so the trick is to find stops that serve several people at once. There are twelve mornings, on four tracks.

It's a page of HTML and SVG, written in Stet. Stet's pages are experimental, and this one has been tried only in Chromium.

    stet run --watch    # serves the page, and needs Node 22.15 or later
    stet prove          # proves the claims
    stet test           # runs the tests, some of them in Chromium

## How to play

Each worker wears their office's logo. Pick a strength and a branch, and an outline of the train shows where it would stop and who would get on and off. Then press Launch. You can also click a numbered halt, or the arrow at the junction.

| Key | |
|-|-|
| 1 to 8, ← and → | Set the strength |
| B | Switch the branch |
| L, or Space after any of these keys | Launch |
| Z, R, H | Undo, restart, hint |

Par is the fewest launches possible, and earns three stars. Up to twice par earns two. Undo and hints are free. Your best results are kept in the browser, but a morning that's half played isn't.

## The rules

These are **proved**, for any circuit and any workers, of the code that makes every move. The proofs cover calls that return, and don't show that nothing panics.

- A launch takes the train one office for each unit of strength, by the chosen branch if it passes the junction.
- The cars keep their order, each exactly one office behind the next, and no two halt beside the same office. Switching the junction never splits the train.
- A rider steps out exactly when their car stops beside their own office, and never changes car. Nobody is lost, and nobody who's at work leaves it.
- A waiting worker boards only the car that's directly beside them, no car holds two people, and no stop leaves someone waiting beside an empty car.
- A launch rolls back exactly when it would take the lead car over a hill that needs more strength. It then changes nothing, not even the count of launches. Full strength always gets through.
- Adding a result to the record never loses one or makes one worse.

These are **only tested**.

- Everything that's drawn or said, including the preview, and that a weak launch is shown rolling back before it's made. Along the rails, the cars are drawn evenly spaced to within 2%.
- Each par can be met and can't be beaten, by a search of every way to play. The train can get from any stop to any other.
- Hints followed from the start reach par. From elsewhere, a hint may not be the very shortest way.
- How a morning starts and when it's over, who is first in a queue, the stars, undo, the keys and saving.

How the sounds sound isn't checked at all.

## Where the brief was silent

- A hill has a sign with the least strength that clears it, however far off the launch begins. A launch that ends before the crest just stops there, since the halts have brakes.
- A weak launch can be tried anyway, to watch it roll back. That's free.
- A car seats one. Riders step out first, so a seat can be left and taken at one stop. Of two who wait together, the one on the right boards first.
- Every morning is open from the start. The page opens at the first that's unfinished.

## The code

It's all in site/src.

| | Files |
|-|-|
| The rules, with their claims | circuit, doors, commute, record |
| Forecasts and hints | ride, planner |
| Tracks and puzzles | line, lines, morning, mornings, company, skyline, point |
| The page's state | game, keys, sound |
| The picture | stage, scene, city, track, offices, train, person, preview |
| The rest of the page | app, console, results, help |

The page uses Stet's look, icons, dialog, shortcuts, tooltips and zoomable. It leaves out toasts, because the forecast has to stay in one place beside the controls, and tabs, because all twelve mornings fit in one dialog. It also leaves out extra/undo, because the game is replayed from its list of launches, so undoing is just dropping the last.
