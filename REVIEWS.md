# Reviews

The five bugs below have since been fixed. README.md has the owner's answers to the questions.

## 2027-01-08, a second look, of 45340d5

Two more bugs, of which the first can spoil a saved plan. The code hasn't changed since the review below, so its three bugs and three questions still stand. 6E is strength 6 by Express, and 3S is strength 3 by Scenic.

### What was tried

The built page was played in Chromium, where the review below hadn't looked. Nothing panicked, and all was right but for the two bugs.

- 43 finishes, over all twelve mornings: at par, twice par, one more than that, and in seven mornings one over par. Each was ridden, run as a plan, or part of each, and some were reloaded first. The stars, the best results and the morning that opens next were checked. A separately written search found the same twelve pars.
- 1,314 hints, pencilled in from 198 random positions to the end. There was always one, no total rose, and the last total was met.
- Zooming by button, double click, wheel and pinch during a ride. Moving the picture by the arrows, and by a drag that begins on a halt. Whether anything is in the way of a click on a numbered halt, from the stops all round each track.
- Turning a phone during a run, hiding the tab during a run, leaving the page and coming Back, and storage that the browser refuses.
- Keys while each dialog is open, the result on the smallest phones, high-contrast colors, and larger text.
- That tones are played with the sound on, and none once it's turned off, even mid-ride. Nobody listened to them.

Real phones, other browsers and screen readers still haven't been tried.

### Bugs, worst first

**1. An arrow that moves the picture past its edge changes the strength, and so rewrites the selected entry.**

- Input: at 1366×768, in Rush Hour, pencil 6E, 1E, 3S, 6E, 1E, 8E and 6E, which gives "Plan: 16 of 16 at work after 7 launches." Select the third entry. Press Zoom in, click the sky, and hold → for a second to look at the right of the city.
- Right: the picture moves to its edge and stays there, and the plan is as it was. README.md says of the arrows, "While the picture is zoomed in and has the focus, they move it instead."
- Seen: at the edge, the focus goes to Run plan, the picture jumps away, and the third entry becomes 8S. The plan now gets 7 of 16 to work, and it's saved that way. Single presses do it too: eight of ← leave 1S, and 4 of 16. Undo then removes the last entry and leaves the change, so the player has to remember what the entry was.
- With no entry selected, it changes the chosen strength. On the first screen, press Zoom in, click the sky and press → six times. Strength 1 becomes 2.

**2. With the browser's text set very large, the zoom buttons cover the forecast in a narrow window.**

- Input: set the browser's font size to 24 pixels, and the window to 500×700. In Rush Hour, pencil 6E and 1E, and press Hint.
- Right: all of the forecast can be read. README.md has "No control covers the forecast", and that the forecast, the timetable and the controls fit together.
- Seen: Zoom in covers part of "4 riders", and the labels of Undo and Restart run together. At 360×640, it hides words of the hint, and the plan's summary is printed over the forecast and the entries. At 20 pixels, or at 1366×768, it's tight but can all be read.

### For the owner to decide

- **Should the letter keys work with a keyboard that isn't Latin?** With a Russian layout's key press, the L key sends "д", and doesn't launch. README.md doesn't say, and the buttons do the same jobs, so it isn't counted as a bug.

## 2027-01-08, of 095aad4

Three small bugs. None of them spoils a launch, a score or a saved morning. 6E is strength 6 by Express, and 2S is strength 2 by Scenic.

### What was tried

The built page was played in Chromium, in real time, by keyboard, mouse and emulated touch.

- About 4,700 random steps of launching, lining up, planning, hints, Undo, Restart, picking mornings and reloading, with and without reduced motion. After each, the score, the timetable, the forecast, the weak strengths of a standing train and what's saved were compared with a separately written model. They always agreed, and nothing panicked. Only one morning got finished that way.
- Holding L, Space and Enter. Double clicks on Launch, Run plan, entries and the dialogs' buttons. Caps Lock, Ctrl, Alt, the number pad and shifted digits.
- Two tabs on one morning, full storage (the page says that it couldn't save), a processor six times slower, and a morning of 1,000 launches (a quarter of a second at worst for a hint or an edit).
- About 300 sizes of window, with and without touch, with a plan and a hint showing.

Real phones, other browsers, screen readers and the sound weren't tried.

### Bugs, worst first

**1. A hint's total rises after a reload, though the hint was followed.**

- Input: in Rush Hour, launch 2S, 8S, 4S, 6S, 4S and 8S. Press Hint, which sets 7E and says "to finish in 18 launches in all". Launch that. Reload, and press Hint.
- Right: 18 or fewer, as it says without the reload. README.md has "While hints are followed, that number may fall, but never rises", and a reload picks the morning up where it was.
- Seen: "to finish in 19 launches in all", and following every hint from there does take 19. It also says 19 if, in place of the reload, you pick First Day, press Hint there, and come back.

**2. In a tall, narrow window, the controls run off both sides.**

- Input: open the page at 320×1024, as in a tablet's split screen, or at 320×861. At 320×860 and 330×900 it fits.
- Right: README.md has "The picture, the forecast, the score, the timetable and every control fit together. Only the timetable's entries scroll", and goes down to 320 pixels wide.
- Seen: Undo, strength 1 and Pencil begin 5 pixels off the left edge with touch, or 12 with a mouse. Strength 8, Scenic and Launch run off the right, both headings are cut, and the page scrolls sideways. Every control can still be pressed.

**3. During a run of the plan, weak strengths are marked from the stop that the train has left.**

- Input: in Rush Hour, pencil 6E and run the plan. Look at the strengths while the train rolls.
- Right: none is marked, as when 6E is launched without pencilling it. README.md has "While the train is busy, weak strengths are marked from the stop where it will end up", with no exception for a run.
- Seen: 3, 4 and 5 are marked weak during the ride. Nothing can be lined up during a run, so it costs no launch.

### For the owner to decide

README.md gives each of these as a rule, so they aren't counted as bugs.

- **Should a second tab be able to replace a plan without warning?** In Rush Hour, launch 6E, and open a second tab. In the first, pencil 1E, 3S, 6E, 1E, 8E and 6E, which delivers everybody at par, and close it. The second still shows just 6E. Select that entry, and reload. Only a pencilled 6E is left, and the plan is gone for good.
- **Should a weak launch that's lined up be shown rolling back first?** SPEC.md says that a weak launch is, "before it is chosen". In First Day, launch 7E, and a second later press 4, B and L. The button reads "Try anyway" and "Next: 4 Scenic." is red, but there's no outline. It sets off and rolls back, which costs only the wait.
- **Should Undo take back a change to an entry?** In Rush Hour, launch 6E, 1E, 3S and 6E. Select the second, press 5 by mistake, and press Z. The 5E stays, and the last entry goes too, leaving 6E, 5E and 3S. Nothing on the page says what the second entry was.
