# The String of Pearls

This is a toy airport at dusk, for anyone who likes watching a line of landing lights. You draw the ways in and swing the wind, and a sequencer merges the arrivals into one line, with light aircraft safely spaced behind heavy ones. Eight hours of their trails make a flower over the city, and an inset shows the line as plane spotters see it from the fence.

## Running it
The page needs a browser that has WebGPU.

    stet run     # serves it at http://127.0.0.1:8080
    stet prove   # proves the claims
    stet test    # takes about ten minutes, since the page's tests draw in software

## A first visit
1. **Watch the flower grow.** The page opens with a time-lapse, which runs eight hours in about seven seconds. When it slows down, click Pause.
2. **Draw a route.** The Route tool is already chosen, so drag from the top of the map toward one of the rose loops. A line of blue dots appears, and new aircraft will come down it.
3. **Swing the wind.** Drag the knob on the dial round to the other side. Another runway is put in use, and the panel says how long the changeover will take.
4. **Call an aircraft in.** Click one of the big gold ones on a blue route, and its card says when it will land. Click "Call in", and the card says how much sooner that is now. One that's already as early as it can be gains nothing, so then try another.
5. **Click Play,** and follow the aircraft along its green line.

After that, try turning up the traffic, or turn reordering off and watch the loops fill. The More menu grows a new flower or starts from a blank sky. Scroll or pinch to zoom, and press `?` for the help and the keys.

## How an aircraft lands
An aircraft comes down a blue *route* to a rose holding *loop*. A loop is a nest of eight ovals, one for each *level*, which all touch at a point called the *fix*. The aircraft flies laps to use up a long wait, and then leaves from the fix on a golden *arc*, which is widened to use up the rest. The arc ends at the *gate*, where all arrivals merge. From there the *final* runs straight to the runway's *threshold*, where the aircraft touches down.

Everyone in the air has a place in one *line*, and the *sequencer* reorders that so that less runway time is lost behind heavy aircraft. An aircraft is *cleared* once it, or one behind it in the line, has left its loop. From then on its runway and its time are fixed, so a change takes a while to work through.

## The rules

### Landing
- Landings keep these gaps, in whole seconds. There's one line for the whole airport, so they hold across a change of runway too.

  | Behind a | Light | Medium | Heavy |
  |-|-:|-:|-:|
  | light | 60 | 60 | 60 |
  | medium | 110 | 60 | 60 |
  | heavy | 180 | 120 | 80 |

- No aircraft moves more than three places from its first-come position, which is the order in which it entered the airspace.
- Nobody waits longer than the rules need.
- Aircraft on final stay two miles apart. Before that they're taken to be at different heights, and except for their laps, nothing keeps them apart on the map.

### Loops and levels
- Each level has at most one aircraft. An aircraft is given a level before it enters, and is diverted only if none is free. The line has no greatest length.
- An aircraft is only ever on the level that it has been given. It changes level at the fix, in an instant, and may pass levels that are in use.
- An aircraft keeps the route and the loop that it entered with, even if they're then moved or erased.
- Loops can't cross, and need three to six miles between them. A loop is known by where it lies, so one that's put too close to where another was moved or erased shares its levels with the aircraft that are still there. One that's put well clear has eight fresh levels, so moving loops again and again can build a line that waits for hours.

### Wind and runways
- Aircraft land into the wind. The runway in use is kept until it's clearly worse, even if it's pulled elsewhere. So a swing and back can leave another in use: going from 270 to 280 and back takes the opening flower from runway 24 to 30.
- The wind swings to favor a runway that you draw.
- A change of runway takes 200 seconds, from the last landing on one to the first on the next. The other end of a runway counts as another, and so does a runway that has been moved.
- Two finals are *close* if they cross, or come less than two miles from each other. Landings on their runways are at least 520 seconds apart, so that one final is empty before the other is entered. That holds even if they aren't neighbors in the line, or the old runway has been moved or erased.
- A change that's taken back before anyone is cleared for the new runway adds no pause, though a lap that was begun meanwhile is finished.
- If you let go of a runway within half a mile of a place where aircraft are still cleared to land on it, it settles exactly on the nearest such place. A runway is known by its length and direction, so exact twins settle alike. It never settles onto a runway that's there.

### Following an aircraft
- Click an aircraft on the map with any tool but Erase, click its row on the board, or step along the line with `]` and `[`. Escape lets go. Picking an aircraft moves no landing.
- It's ringed, its way ahead is drawn in green, and it gets a card. Unless the plan changes, it flies just the laps that the card gives and the arc that's drawn, and lands in that second. Its loop is drawn at its present level, but a lap may be flown on a lower one, inside that oval.
- Its *wait* is its landing time, less the soonest that it could have landed on that runway by the way it came in, with no laps and the tightest arc.
- Its *queue* goes forward along those in the air for as long as each lands exactly its gap behind the one before, and the *leader* is where that stops.
- It keeps its card while it rolls out after landing, but is in no queue. From there `]` picks the first in line, and `[` stays.
- A picked or called aircraft that's too far off for the board waits at the top of it.

### Calling in
- A called aircraft gets the earliest second that any order allows, and among those orders the sequencer takes one that ends the line soonest. That holds at every later plan, so its landing never gets later unless the runway in use changes.
- One aircraft is called at a time. The call ends when it's cleared, and is withdrawn by its button, by calling another or by turning reordering off.
- An aircraft that's cleared can't be called, and nobody can while reordering is off.
- How much sooner the call made it land is measured once, against the time that its card gave just before. A later change of runway doesn't alter that figure.

### One more lap
- If an aircraft's card gave N laps to begin, "One more lap" has it begin at least N + 1. That holds at every later plan, with reordering on or off, across a change of runway, and even if it's then called in. The line is planned again at once, and the lap counts in its wait.
- Laps that were due to a change of runway are among the N, so it flies them all even if that change is taken back.
- Each aircraft can be given one, and its card says so for as long as it's on the map. The lap can't be taken back, and isn't a step of Undo.
- An aircraft that's cleared can't be given one. Nor can the called aircraft, or another whose lap would hold that one up in every order. To have both, withdraw the call, give the lap and call again. Whenever a lap can't be given, the button is disabled and the card says why.

### Drawing, pulling and erasing
- There can be twelve routes, ten loops and six runways, and the last runway can't be erased. If there's room, a route with no loop in reach gets one, and a loop gets a route.
- A route is flown toward the airport, and keeps its last 150 miles. A stroke that spans under three miles is refused, at any zoom.
- Aircraft take no notice of a change until you let go. A loop that's let go too close to another stays in the last place where it fitted.
- A press takes the nearest route, runway or loop's outline from up to 14 pixels away, or about a third of a mile if that's more. A press on an outline takes the loop, unless a route or a runway is under the same press. The rest of a loop's inside takes the loop too.
- The faint dots from a route's end to its loop can't be pressed, and nor can the lights that lead in to a runway.
- With a keyboard, Tab to the map, move a pen with the arrows, and put it down or lift it with Enter. If it's lifted without moving, it picks an aircraft as a click does.

### Undo and saving
- Undo takes back the last hundred changes to the airspace. It leaves the wind alone, so after a new runway is undone, the line goes to whichever one faces that wind. Redo brings the runway back, but needn't put it in use.
- The airspace is saved in the browser, and its tabs share it. A change in one tab is a step in the others.
- A reload keeps that tab's steps, ten of Undo and ten of Redo, and behind the oldest comes the opening flower. A new tab gets the steps of the tab that made the last change. If there's no room for the steps, or they're damaged, the airspace is still saved and read back without them.
- The clock, the wind, the traffic, the trails, and who is picked, called or given a lap aren't saved.

### The clock and the figures
- Skipping ahead or growing a new flower starts a time-lapse, which has at most eight hours to run. Choosing any pace ends one, whether it's running or paused. Pause and Play only put it off.
- "Mean wait" is that of the last 20 landings, rounded down to the second.
- "Runway time saved" counts the gaps that the landings would have needed in first-come order, less those that they did need. At 60 seconds or more below zero it reads "Runway time spent". That happens when a near aircraft is let past a far one, using runway time that would have been idle.
- "Changing over" counts the minutes, rounded up, to the last landing on any runway but the one in use.

### Windows and panels
- In any window from 320 by 568, or from 568 by 260, every panel is inside the window and clear of the others, though the enlarged inset may overlap them. A smaller window may not fit them. On a phone the figures are behind the Figures button.
- In those windows the card is at least 100 pixels high, and leaves the middle uncovered, where the airport is until you move it or the map. In a short window it takes the inset's place. It scrolls on a phone that's under about 680 pixels high, and sooner on one that's under about 340 wide, where "One more lap" takes a row of its own.
- In a window that's under about 440 pixels high, the pen's hint can lie over the airport. Clicks pass through it.
- `h` hides the panels, and the card with them. The ring and the way ahead stay.

## What's proved
The *tower* is the code that plans and flies the aircraft. These hold whatever the page asks of it.
- **Gaps.** Each landing is at least its gap after every earlier one. In case the table has a slip, it's also proved that landings are at least a minute apart, and that a light aircraft lands at least three minutes after a heavy one that's just ahead of it.
- **Places.** Each aircraft lands within three places of the order in which it was let in. This is checked at every plan.
- **Levels.** An aircraft joins and laps its loop only on the level that it has been given, and gives that up when it leaves. No two have the same level of one loop, or of two loops that are found to be too close. A loop refuses an aircraft only when all eight levels are taken.
- **Changes of runway.** Any two landings on different runways are at least 200 seconds apart, or 520 if their finals are found to be close, and no plan holds an aircraft back for a longer pause. A runway counts as different if it has moved at all, even by a rounding error.
- **Finals.** Two aircraft that are on final at once are at least a minute apart on the same one, or else on two that weren't found to be close.
- **Landing times.** Every aircraft in the air has a landing time. Unless the plan changes, it flies just the laps that its card gives, and touches down in that second. None vanishes, or changes size or loop.
- **Being cleared.** An aircraft is cleared just when it, or one behind it, has left its loop, and from then on it keeps its runway and time. Everyone else is bound for the runway in use, and a new plan lands each of them as early as its order allows.
- **Calls.** An aircraft can be called, and a call ends, just when the rules above say. Calling and withdrawing leave those who are cleared alone, and the figure for how much sooner is exact. That a called aircraft never lands later, unless the runway changes, is checked at every plan.
- **One more lap.** An aircraft that's given one begins at least one lap more than its card gave, whatever is planned later, and stays marked as given one. Giving it disturbs nobody who's cleared, and takes away no lap that another was given. It's refused for an aircraft that's cleared or has had one, and a refusal changes nothing. While nobody is called, every other aircraft can have one. That it never delays a called aircraft is checked each time, by trying it first.
- **The figures.** A queue reaches just as far as the rule says, and "Changing over" shows just when it should, with the right minutes. The mean of the last 20 waits is right, and so are the minutes and the label of the runway time. Working out and noting each wait, and counting the runway time, are only tested.

The proofs stop in four places:
- **They don't cover the map.** They speak of seconds, levels and runways, and take distances on trust.
- **They don't cover the page,** which could ask the tower for the wrong thing, show its answers wrongly or swap it for an empty one.
- **The sequencer is only proved not to invent or alter an aircraft.** That's why its order is checked at every plan. If that would drop someone, move them too far or delay a called aircraft, the tower panics, which means that it stops with an error.
- **Nothing is proved never to panic.** The rules hold for every step that finishes. `stet prove` lists two steps as assumed to finish: checking an order, and working out when an aircraft can be ready.

## What's only tested
- **The best order.** The sequencer is compared with trying every order of up to six aircraft. No order ends sooner, none lands a called aircraft sooner or as soon with an earlier end, and a lap is refused for a call's sake only if every order would delay it. It's also only tested that a new plan is made whenever one is needed, and is in first-come order while reordering is off.
- **What's really flown.** A watcher checks the gaps, places, levels, pauses, given laps and two miles against the paths that are flown, without using the tower's records. It also checks the mean wait, and that nobody jumps, dashes, dawdles, is diverted without need or is stranded. It does so through busy evenings, and through random edits, swings of the wind, calls and laps. Four evenings with no edits have the landings that were recorded for them, to the second.
- **The map.** That covers the shapes of the paths, how long a lap or an arc needs, that an aircraft flies the arc that's drawn, and that two laps on one level stay 0.9 miles apart in any gust. It also covers which loops and finals are too close, though rounding can put two finals that are exactly two miles apart on either side.
- **Runways.** That covers the choice of runway, that a change which is taken back costs nothing, and where a runway settles, as compared with a model that remembers every place.
- **The page.** That covers the first visit above, the numbers in the table of gaps, and each rule about picking, drawing, pressing, the clock and the panels. Undo and saving are compared with a plain model of two tabs, and tried with storage that's full or damaged. The panels are tried with a finger and a mouse, on both sides of every size at which the layout changes.
- **The picture.** Tests look for the city, the runways, the trails, the aircraft, the way ahead and the view from the fence.

The page has only been run in Chromium, on a GPU that's drawn in software. So its frame rate on a real one hasn't been measured, and another browser's fonts may be wider.

## The code
It's all in site/src.
- rules/ keeps the books, in whole numbers. Start with rules/line.stet.
- air/ flies the aircraft. air/tower.stet has the claims that tie the flights to the books, air/tower/ has a part for each of the tower's jobs, and air/logbook.stet states the rules of landing.
- picture/ draws the map and the inset.
- page/ has the controls. pointer.stet and pen.stet read the input, editor.stet makes gestures of it, airspace.stet keeps the changes for Undo, and saving.stet stores them.
- The page's tests are at the top, with a file for each subject, and what they share is in helpers/. The other tests are beside their code, and share air/evenings.tests and the watcher in air/watch.tests. The watcher, the models and the claims' spec functions keep their own numbers, so that one slip can't change both the code and its check.

The page uses Stet's look, icons, dialog, menus, toasts, tooltips, shortcuts, data_table, undo and gestures. It leaves extra/zoomable, which scales finished markup, since the map is redrawn sharp at each zoom and a drag on it has to draw. It leaves the dialog's Sheet for the card, since that's modal, and the map has to stay in use. The board isn't a data_table, since it's a line of time on which each aircraft is placed by its second.
