# Reviews

## 2027-01-09, of 0136626
One bug was found. It breaks none of SPEC.md's three rules.

Unless it says otherwise, each case starts from the opening flower at 47 arrivals an hour, with the wind held at 240, paused at 1:00:00, in a window of 1300 by 700. That's `open_at_hour(1)` in the tests. The line then ends at 1:36:02.

### Bug: a runway that's pulled away and put back exactly costs a 520-second pause
**Input.** With Shape, drag runway 24 from the pixel (632, 360) to (688, 360), and let go. Still paused, drag it from (688, 360) back to (632, 360), and let go.

**The right answer.** There's no changeover. Tern 42 lands at 1:23:52, and the line ends at 1:36:02. The runway is where it was, and nobody has been cleared for the other place. Rule 4 says that a change which is taken back by then adds no pause, and README.md says that "pulling a runway away and straight back doesn't make the line end later".

**What it did.** The panel says "Changing over: 23 min", from runway 24 to runway 24. Tern 42 lands at 1:31:32, which is 520 seconds after Tern 41, and the line ends at 1:43:42. That's 5:20 later than if the runway had been left where it was pulled. The saved runway is within a millionth of a mile of where it began.

Pulls of (0, 70), (−30, 45), (14, 0) and (100, −100) pixels did the same. The answer was right after two Undos, after going there and back in one drag, and after one pull and its return with the keyboard's pen.

### For the owner to decide
- **One key and a reload can lose a drawing for good.** README.md says that earlier steps aren't saved. Draw two runways, press `b` and reload: Undo now gives the opening flower, and the drawing is gone. Or draw them, reload, press Undo and reload again: the opening flower has been saved over the drawing, and Undo and Redo are both disabled. Nothing warns of either.
- **Swinging the wind away and straight back can change the runway.** Step the dial to 270, where 24 is still in use, then to 280 and back to 270. The string goes to runway 30, and the line ends at 1:38:22. That follows from keeping a runway until it's clearly worse. But README.md says that such a swing doesn't make the line end later, which is tested only from 240.
- **"One more lap" can become three.** Petrel 44 has 0 laps, and lands at 1:25:52. Swing the wind to 060, give it a lap and swing back. It has 3 laps, and lands at 1:39:47. README.md gives this as settled, but the lap can't be taken back, and the card doesn't say why there are three.
- **The card covers part of the enlarged inset.** Pick an aircraft and click "Enlarge the view". The card lies over the inset's upper left, though README.md says that it leaves the other panels uncovered.

### What was tried, and held
- In Chromium, five hours at 80 arrivals an hour, with random laps, calls, swings of the wind and changes of reordering. Gaps and places held in the 1,455 rows that were read off the board. Each lap added to its card's laps, and no call made a landing later.
- Outside the browser, under the project's watcher, 150 evenings of 120 random edits, calls and laps each. Also a lap for everyone for four hours, and a day of the heaviest traffic with ten far loops, which ended with 106 in line. No rule broke, nothing panicked, and everyone in the 150 evenings landed.
- 300,000 arcs, from loops beside the gate and up to 400 miles off. Each reached the gate, and none needed a dash or a dawdle.
- Keys while the help is open or the slider has the focus, a stroke that's let go over a panel, seven hours of blank sky and then Undo, and the card in phone and tablet windows.

Nothing was tried on a real GPU or phone.
