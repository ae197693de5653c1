# The String of Pearls

A busy airport at dusk, drawn in the browser by WebGPU. Aircraft come down blue routes, wait in rose holding loops, and swing round golden arcs into one line of landing lights. A sequencer swaps neighbors so that less runway time is lost behind the heavy ones. Laps use up a long wait, and a wider arc uses up the rest. Eight hours of their trails make a flower over the city, and an inset shows the string as the spotters see it from the fence.

    stet run     # serves it at http://127.0.0.1:8080
    stet prove
    stet test    # the page's tests draw in software, and take a few minutes

## What you can do
- **Draw** routes, loops and runways, pull them about, erase them, and undo the last hundred changes. There can be twelve routes, ten loops and six runways. If there's room, a route with no loop in reach gets one, and a loop gets a route. A route is flown toward the airport, and keeps its last 150 miles. A stroke that spans under three miles is refused, at any zoom. The wind swings to favor a new runway. Aircraft take no notice of a change until you let go.
- **Press on what you want,** to pull or erase it at any zoom. The nearest route, runway or loop's outline is taken, from up to 14 pixels away, or about a third of a mile if that's more. A route or a runway goes before an outline that's under the same press, and the rest of a loop's inside takes the loop. The fainter dots from a route's end to its loop belong to neither, and the lights that lead in to a runway aren't part of it.
- **Swing the wind** on its dial. Aircraft land into it, so the string moves to another runway and the fans follow. The one in use is kept until it's clearly worse, even if it's pulled elsewhere. So a swing and back can leave another runway in use: from 270 to 280 and back takes the opening flower from 24 to 30.
- **Turn up the traffic,** or turn reordering off and watch the loops fill.
- **Follow an aircraft.** Click it on the map or the board, or step along the line with `]` and `[`. It's ringed, its way ahead is drawn in green, and its card says when it lands, how long it waits and whose queue it's in. Escape lets go.
- **Call it in,** from its card, to land it as soon as the rules allow.
- **Give it one more lap,** from its card, to keep it up a little longer.
- **Read the figures,** such as the mean wait. On a phone they're behind the Figures button.
- **Change the pace.** The page opens with a time-lapse, and skipping ahead or growing a new flower starts another. Choosing any pace ends it, whether it's running or paused. Pause and Play only put it off.
- Grow a new flower, or start from a blank sky. Scroll or pinch to zoom.
- **Use the keyboard.** Tab to the map, move a pen with the arrows, and put it down or lift it with Enter. `?` lists the keys.

The airspace is saved in the browser, and its tabs share it. A change in one tab is a step in the others. After a reload, Undo and Redo go on where that tab left off, for ten steps each way, and behind the oldest comes the opening flower. A new tab gets the steps of the tab that made the last change. If there's no room for the steps, or they're damaged, the airspace is still saved and read back without them. The wind, the traffic, the trails, and who is picked, called or given a lap aren't saved.

## Its rules
1. **Landings keep their gap,** in whole seconds. There's one line for the whole airport, so this holds across a change of runway too.

   | Behind a | Light | Medium | Heavy |
   |-|-:|-:|-:|
   | light | 60 | 60 | 60 |
   | medium | 110 | 60 | 60 |
   | heavy | 180 | 120 | 80 |

2. **No aircraft moves more than three places** from its first-come position, which is the order in which it entered the airspace.
3. **Each holding level has at most one aircraft.** A loop has eight, and is known by where it lies. Loops can't be drawn across each other, and need three to six miles between them. If one is put where another was moved or erased, or too close to that for both to have been drawn, it shares its levels with the aircraft that are still there. An aircraft is given a level before it enters, and is diverted if none is free.
4. **A change of runway takes 200 seconds,** from the last landing on one to the first on the next, unless their finals are close. The other end of a runway counts as another, and so does one that has been moved. But a runway that's let go within half a mile of a place where aircraft are still cleared to land on it settles exactly there, or at the nearest such place. If the change is taken back before anyone is cleared for the new one, it adds no pause, though a lap that was begun meanwhile is finished.
5. **Aircraft on final approach stay two miles apart.** A final is the straight line from its gate to its threshold, and two are *close* if they cross, or come less than two miles from each other anywhere. Landings on different runways whose finals are close are at least 520 seconds apart, so one final is empty before the other is entered. That holds whether or not they're neighbors in the line, and whether the old runway is still there, moved or erased. Nobody waits longer than the rules need.
6. **A called aircraft gets the earliest second that any order allows,** under the rules above, and among those orders the sequencer takes one that ends the line soonest. That holds at every later plan, so its landing never gets later unless the runway in use changes. One aircraft is called at a time. The call ends when it's cleared, or is withdrawn by its button, by calling another or by turning reordering off. One that's cleared can't be called, and nobody can while reordering is off.
7. **The card tells the truth.** Unless the plan changes, the aircraft flies just the laps that it gives and the arc that's drawn, and lands in that second.
8. **Looking changes nothing.** With no call, picking an aircraft moves no landing.
9. **An aircraft that's given one more lap really flies it.** If its card gave N laps to begin, it begins at least N + 1, at every later plan, with reordering on or off, across a change of runway, and even if it's then called in. The line is planned again at once, and the lap counts in its wait. Each aircraft can be given one, and its card says so for as long as it's on the map. It can't be taken back, and isn't a step of Undo. One that's cleared can't be given a lap. Whenever a lap can't be given, the button is disabled and the card says why.

An aircraft keeps the route and the loop that it entered with, even if they're then moved or erased. Once it, or one behind it in the line, has left its loop, its runway and time are fixed. So a change takes a while to work through. Aircraft are taken to be at different heights until the final approach, and except for their laps, nothing keeps them apart on the map.

"Runway time saved" counts the gaps that the landings would have needed in first-come order, less those that they did need. At 60 seconds or more below zero it reads "Runway time spent", which happens when a near aircraft is let past a far one, using runway time that would have been idle.

An aircraft's *wait* is its landing time, less the soonest that it could have landed on that same runway by the way it came in, with no laps and the tightest arc. "Mean wait" is that of the last 20 landings, rounded down to the second. Its *queue* goes forward along those in the air for as long as each lands exactly its gap behind the one before, and the *leader* is where that stops. "Changing over" counts to the last landing on any runway but the one in use, in minutes, rounded up.

These were left open, and were settled so:
- A lap never makes a called aircraft land later, since rule 6 comes first. So the called aircraft can't be given one, and nor can another whose lap would hold it up in every order. Withdraw the call, give the lap and call again to have both.
- A lap that's given during a change of runway keeps the laps that were due to that change, since they're among the N that its card gave. It flies them all, even if the change is taken back.
- A runway is known by its length and direction. So one settles where an exact twin of it was awaited, if that has been moved or erased. It never settles onto a runway that's there.
- How much sooner a call made an aircraft land is measured once, against the time that its card gave just before. A later change of runway doesn't alter that figure.
- An aircraft that has landed keeps its card while it rolls out, but is in no queue. From there `]` picks the first in line, and `[` stays.
- The keyboard's pen picks an aircraft if it's put down and lifted without moving.
- A picked or called aircraft that's too far off for the board waits at the top of it.
- The card is one of the panels, so `h` hides it. The ring and the way ahead stay.

## Its limits
- An aircraft changes level at its loop's fix, in an instant, and may pass levels that are in use. It's only ever in the level that it has been given.
- The line has no greatest length. An aircraft is diverted only when no level is free for it.
- A loop that's put well clear of its old place has eight fresh levels. So moving loops again and again can build a line that waits for hours.
- The loop in an aircraft's way ahead is drawn at its present level. A lap may be flown on a lower one, inside that oval, since its level isn't settled until it begins.
- In any window from 320 by 568, or from 568 by 260, every panel is inside the window and clear of the others, and the card is at least 100 pixels high. It leaves the middle of the window uncovered, where the airport is until you move it or the map. A smaller window may not fit them. The enlarged inset may overlap other panels.
- In a window that's under about 440 pixels high, the keyboard pen's hint can lie over the airport. Clicks pass through it.
- On a phone that's under about 680 pixels high, the card scrolls. In a short window it takes the inset's place. On one that's under about 340 pixels wide, "One more lap" takes a row of its own, so the card scrolls sooner.
- While one aircraft is called and another is picked, the card makes a trial plan in each frame, to see whether a lap would delay the call. Outside the browser that took about 0.1 ms with 15 aircraft to order, 1 ms with 80 and 14 ms with 400.
- Undo puts back the airspace, and not the wind. So after a new runway is undone, the string goes to whichever one faces the wind that it left. Redo brings the runway back, but needn't put it in use.

## What's proved
The *tower* is the code that plans and flies the aircraft. These hold whatever the page asks of it. An aircraft is *cleared* once its runway and time are fixed.
- **Gaps.** Each landing is at least its gap after every earlier one. In case the table has a slip, it's also proved that landings are at least a minute apart, and that a light aircraft lands at least three minutes after a heavy one that's just ahead of it.
- **Places.** Each aircraft lands within three places of the order in which it was let in. This is checked at every plan.
- **Levels.** An aircraft joins and laps its loop only on the level that it has been given, and gives that up when it leaves. No two have the same level of one loop, or of two loops that are found to be too close. A loop refuses an aircraft only when all eight levels are taken.
- **Changes of runway.** Any two landings on different runways are at least 200 seconds apart, or 520 if their finals are found to be close. No plan holds an aircraft back for a longer pause than that. A runway counts as different if it has moved at all, even by a rounding error.
- **Finals.** Two aircraft that are on final at once are at least a minute apart on the same one, or else on two that weren't found to be close.
- **Landing times.** Every aircraft in the air has a landing time, and touches down in that second unless a new plan changes it. None vanishes, or changes size or loop.
- **Being cleared.** An aircraft is cleared just when it, or one behind it, has left its loop. From then on it keeps its runway and time.
- **New plans.** Everyone who isn't cleared is bound for the runway in use, and a new plan lands each of them as early as its order allows. That a new plan is made whenever one is needed, and is in first-come order while reordering is off, is only tested.
- **Laps.** Unless the plan changes, an aircraft flies just the laps that its card gives.
- **One more lap.** An aircraft that's given one begins at least one lap more than its card gave, whatever is planned later, and stays marked as given one. Giving it disturbs nobody who's cleared, and takes away no lap that another was given. It's refused for an aircraft that's cleared or has had one, and a refusal changes nothing. While nobody is called, every other aircraft can have one.
- **A lap during a call.** A lap never makes a called aircraft land later. This is checked each time: the lap is tried first, and refused if it would. That no other order could have allowed it is only tested.
- **Calls.** An aircraft can be called just when reordering is on and it isn't cleared. The call ends just when that aircraft is cleared, the call is withdrawn, another is called or reordering is turned off. Calling and withdrawing leave those who are cleared alone. The figure for how much sooner the call made it land is exact. That a called aircraft never lands later, unless the runway changes, is checked at every plan. That no order lands it sooner is only tested.
- **Queues.** From the leader back to the aircraft, each lands exactly its gap behind the one before. The leader is first in line, or lands more than its gap behind the one before it.
- **Mean wait.** It's the mean of the last 20 waits that were noted, rounded down. Working out each wait, and noting it, are only tested.
- **Changing over.** There's a count just when someone in the air is bound for another runway, and it's the minutes to the last such landing, rounded up.
- **Runway time.** It's given in whole minutes, rounded toward zero and with no sign, and as "spent" just when it's 60 seconds or more below zero. Counting it is only tested.

The proofs stop in four places:
- **They don't cover the map.** They speak of seconds, levels and runways, and take distances on trust. So these are only tested: where each path lies, which loops and finals are too close, that a minute on final is over two miles, and how long an arc or a lap needs.
- **They don't cover the page.** It's only tested that the controls ask the tower for the right thing, that the card, the board and the panels show its answers, and that the page never swaps it for an empty one.
- **The sequencer is only proved not to invent or alter an aircraft.** That's why its order is checked at every plan. If that would drop someone, move them too far or delay a called aircraft, the tower panics, which means that it stops with an error.
- **Nothing is proved never to panic.** The rules hold for every step that finishes. `stet prove` lists two steps as assumed to finish: checking an order, and working out when an aircraft can be ready.

## What's only tested
- The search finds the order that ends soonest, as compared with trying every order of up to six aircraft, with others ahead of them or not, and the line accepts what it finds. With a call, no order lands that aircraft sooner, or as soon with an earlier end, and a call holds across a change of runway.
- The paths are where the flights say. A watcher checks the gaps, places, levels, pauses and two miles against the laps, finals and touchdowns that are flown, without using the tower's own records. It does so through busy evenings, and random drawing, dragging, erasing, undoing, redoing, blank skies, new flowers, new runways and wind, calls, and loops put where others were.
- The watcher also checks that each leg starts where the last one ended, that nobody has to dash or dawdle on an arc, that an aircraft is diverted only when every loop with a route is full, that the mean wait is that of the landings it saw, and that everyone lands in the end.
- The watcher counts the laps that an aircraft begins after it's given one more, through random changes of wind, runway, reordering and calls, and when everyone is given one in the heaviest traffic. A lap is refused for a call's sake just when every order of six aircraft would delay the called one. The button works by mouse, keyboard and touch, and is no step of Undo.
- With the plan left alone, each aircraft flies the very arc and final that are drawn ahead of it.
- Two laps on one level never come within 0.9 miles of each other, in any gust. Loops that are on the map together don't share levels. The pause at a change of runway is no longer than it has to be, and pulling a runway away and straight back doesn't make the line end later. Nor does swinging the wind away from 240 and straight back, which ends on the same runway. Four evenings in which nothing is edited have the landings that were recorded for them, to the second.
- Where a runway settles, as compared with a model that remembers every place where each has been.
- Which finals are close, as compared with measuring between points all along them. Rounding can put two that are exactly two miles apart on either side.
- The numbers in the table of gaps, the shapes of the paths, the choice of runway and the time saved.
- A press on any light of a route, a loop or a runway takes it, at any zoom and in windows up to 2,300 pixels high.
- That each pace ends a time-lapse, and Pause doesn't.
- Undo and Redo through reloads and new tabs, as compared with a plain model of two tabs, and with storage that's full or damaged.
- That the airspace is saved and read back, that a drag changes nothing until it's let go, and that the keyboard's pen does what a mouse does.
- Picking by the pointer, the keys, the pen and the board, and that it moves no landing.
- That the panels fit, and the card leaves the airport uncovered, with a finger or a mouse, on both sides of every size at which the layout changes. That's in Chromium, and another browser's fonts may be wider.
- The picture and the panels. Tests look for the city, runways, routes, loops, fans, aircraft, wakes, wisps, the ring, the way ahead and the view from the fence, and read the figures and the card. It has only been run on Chromium's software GPU, so its frame rate on a real one hasn't been measured.

## The code
It's all in site/src. rules/ keeps the books in whole numbers, air/ flies the aircraft, picture/ draws them, and page/ has the controls. Start with rules/line.stet, and then air/tower.stet, whose claims tie the flights to the books. air/logbook.stet states the rules of landing.

It uses Stet's look, icons, dialog, menus, toasts, tooltips, shortcuts, data_table, undo and gestures. It leaves extra/zoomable, which scales finished markup, since the map is redrawn sharp at each zoom and a drag on it has to draw. It leaves the dialog's Sheet for the card, since that's modal, and the map has to stay in use. The board isn't a data_table, since it's a line of time on which each aircraft is placed by its second.
