# Reviews

## 2027-01-09, of 0136626
One bug was found. It breaks none of SPEC.md's three rules.

Unless it says otherwise, each case starts from the opening flower at 47 arrivals an hour, with the wind held at 240, paused at 1:00:00, in a window of 1300 by 700. That's `open_at_hour(1)` in the tests. The line then ends at 1:36:02.

### Bug: a runway that's pulled away and put back exactly costs a 520-second pause
**Input.** With Shape, drag runway 24 from the pixel (632, 360) to (688, 360), and let go. Still paused, drag it from (688, 360) back to (632, 360), and let go.

**The right answer.** There's no changeover. Tern 42 lands at 1:23:52, and the line ends at 1:36:02. The runway is where it was, and nobody has been cleared for the other place. Rule 4 says that a change which is taken back by then adds no pause, and README.md says that "pulling a runway away and straight back doesn't make the line end later".

**What it did.** The panel says "Changing over: 23 min", from runway 24 to runway 24. Tern 42 lands at 1:31:32, which is 520 seconds after Tern 41, and the line ends at 1:43:42. That's 5:20 later than if the runway had been left where it was pulled. The saved runway is within a millionth of a mile of where it began.

Pulls of (0, 70), (−30, 45), (14, 0) and (100, −100) pixels did the same. The answer was right after two Undos, after going there and back in one drag, and after one pull and its return with the keyboard's pen.

### For the owner to decide
- **One key and a reload can lose a drawing for good.** README.md says that earlier steps aren't saved. Draw two runways, press `b` and reload: Undo now gives the opening flower, and the drawing is gone. Or draw them, reload, press Undo and reload again: the opening flower has been saved over the drawing, and Undo and Redo are both disabled. Nothing warns of either.
- **Swinging the wind away and straight back can change the runway.** Step the dial to 270, where 24 is still in use, then to 280 and back to 270. The string goes to runway 30, and the line ends at 1:38:22. That follows from keeping a runway until it's clearly worse. But README.md says that such a swing doesn't make the line end later, which is tested only from 240.
- **"One more lap" can become three.** Petrel 44 has 0 laps, and lands at 1:25:52. Swing the wind to 060, give it a lap and swing back. It has 3 laps, and lands at 1:39:47. README.md gives this as settled, but the lap can't be taken back, and the card doesn't say why there are three.
- **The card covers part of the enlarged inset.** Pick an aircraft and click "Enlarge the view". The card lies over the inset's upper left, though README.md says that it leaves the other panels uncovered.

### What was tried, and held
- In Chromium, five hours at 80 arrivals an hour, with random laps, calls, swings of the wind and changes of reordering. Gaps and places held in the 1,455 rows that were read off the board. Each lap added to its card's laps, and no call made a landing later.
- Outside the browser, under the project's watcher, 150 evenings of 120 random edits, calls and laps each. Also a lap for everyone for four hours, and a day of the heaviest traffic with ten far loops, which ended with 106 in line. No rule broke, nothing panicked, and everyone in the 150 evenings landed.
- 300,000 arcs, from loops beside the gate and up to 400 miles off. Each reached the gate, and none needed a dash or a dawdle.
- Keys while the help is open or the slider has the focus, a stroke that's let go over a panel, seven hours of blank sky and then Undo, and the card in phone and tablet windows.

Nothing was tried on a real GPU or phone.

## 2027-01-09, a second look, of 9349113
The code is the same as above, so those findings still stand. This review looked at the editor, zooming, touch, saving and long runs, by giving mouse, touch and key events to the built page in Chromium. One new bug was found. It breaks none of SPEC.md's three rules.

Each case starts as above, in a window of 1300 by 700, unless it says otherwise.

### Bug: when zoomed in, a click right on a route misses it, and can erase a loop instead
**Input.** Press `h` to hide the panels. With Loop, drag from the pixel (1070, 410) to (1210, 410), which puts a loop over the eastern route. Scroll all the way in with the pointer at (1200, 420). With Erase, click the route's dot at (729, 458).

**The right answer.** The route is erased, and the loop stays. The click is on the route's own dot, and far from the loop's outline. Erase's hint says "Click a route, a loop or a runway", and a click on the same place before zooming, at (1106, 428), does erase the route.

**What it did.** It erased the loop, and left the route. So did the route's dots at (667, 414), (699, 435) and (759, 482), while the next ones along, at (635, 394) and (787, 508), erased the route. Undo brings the loop back.

**With nothing drawn, the click is lost.** Start again, press `h`, and scroll all the way in at (1000, 392).
- Erase on the route's dot at (1113, 392) does nothing, and gives no message. Four of the route's 11 dots in view are like that.
- A drag with Shape from that dot moves the map, and not the route.
- Erase on the dot at the loop's far tip, at (953, 183), does nothing either. Before zooming, it erases the loop.

A larger window is worse. In one of 1920 by 1000, 5 of the 16 dots in view missed at 3.3 times zoom, and 6 of 11 at full zoom. None missed at 2.5 times.

### For the owner to decide
- **The card is a sliver on a small phone that's on its side.** In a window of 640 by 280 it's 30 pixels high, which is less than one of its buttons. At 568 by 260 it's 10, so nothing can be read, and the toolbar covers "Reorder arrivals". README.md says only that the card scrolls. At 667 by 331 it's fine.
- **×10 doesn't slow a time-lapse.** Give Petrel 44 a lap, and click ×10 to watch it. The opening time-lapse carries on, so half a second later it's 2:02:38, and the aircraft has gone. Pause only puts off the rest of a time-lapse.
- **Redo doesn't bring the string back to a parallel runway.** With Runway, drag from (700, 450) to (658, 474), and the new runway 24 is put in use. After Undo and Redo it's there but idle. Both face the same way, so the dial can't choose between them.
- **Two limits on drawing aren't in README.md or the help.** A route keeps only its last 150 miles, so a long one that was begun at (20, 100) started at (410, 100). And a stroke under three miles is refused, so at full zoom a drag of 100 pixels is answered with "Press and drag to draw."

### What was tried, and held
- 1,950 random steps of scribbling, pulling past the window's edge, erasing, zooming, undoing and skipping ahead, up to the most routes, loops and runways. Nothing panicked, and all 13 airspaces came back the same after a reload.
- 104 simulated hours in one visit. The page's JavaScript heap stayed at 5 MB.
- Two tabs, including one that was frozen, and one that was left and reached again by Back, while the other made changes. Neither missed a change, and a route drawn in one caused no changeover in the other.
- Storage that's full or refused, which gives the warning and keeps the drawing on the map. Saves that were changed by hand to have a one-point route, the same loop twice, a huge heading or a far runway all ran for nearly eight hours.
- A hundred steps of Undo and Redo, each Undo giving just the earlier airspace.
- A second finger during a stroke, a two-finger tap with Erase, a cancelled touch, and letting go of the dial outside it. The keys still work after "One more lap" disables itself, and Escape in the menu or the help leaves the aircraft picked.

Nothing was tried on a real GPU or phone.
