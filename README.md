# The String of Pearls

A busy airport at dusk, drawn in the browser by WebGPU. Aircraft come down blue routes, wait in rose holding loops, and swing round golden arcs into one line of landing lights. A sequencer swaps neighbors so that less runway time is lost behind the heavy ones. Laps use up a long wait, and a wider arc uses up the rest. Eight hours of their trails make a flower over the city, and an inset shows the string as the spotters see it from the fence.

    stet run     # serves it at http://127.0.0.1:8080
    stet prove
    stet test    # the page's tests draw in software, and take a few minutes

## What you can do
- **Draw** routes, loops and runways, pull them about, erase them, and undo. A route with no loop in reach gets one, and a loop gets a route. The wind swings to favor a new runway.
- **Swing the wind** on its dial. Aircraft land into it, so the string moves to another runway and the fans follow.
- **Turn up the traffic,** or turn reordering off and watch the loops fill.
- Change the pace, skip ahead, grow a new flower or start from a blank sky. Scroll or pinch to zoom. `?` lists the keys.

## Its rules
1. **Landings keep their gap,** in whole seconds. There's one line for the whole airport, so this holds across a change of runway too.

   | Behind a | Light | Medium | Heavy |
   |-|-:|-:|-:|
   | light | 60 | 60 | 60 |
   | medium | 110 | 60 | 60 |
   | heavy | 180 | 120 | 80 |

2. **No aircraft moves more than three places** from its first-come position, which is the order in which it entered the airspace.
3. **Each holding level has at most one aircraft.** A loop has eight, and is known by where it lies: if it's put closer to a moved or erased one than two loops can be drawn, it shares its levels with the aircraft that are still there. An aircraft is given one before it enters, and is diverted if none is free.
4. **A change of runway takes 200 seconds,** from the last landing on one to the first on the next. The other end of a runway counts as another, and so does one that has been moved. If the wind swings back before anyone is cleared for the new one, there's no pause.

An aircraft keeps the route and the loop that it entered with, even if they're then moved or erased. Once it, or one behind it in the line, has left its loop, its runway and time are fixed. So a change takes a while to work through. Aircraft are taken to be at different heights until the final approach, and nothing keeps them apart on the map, or where two loops cross.

## What's proved
These are proved of the tower's books, in site/src/rules, which no other code can write to:
- Each landing is at least its gap after the one before, and within three places of its first-come position. A second claim, which doesn't use the table, says that landings are at least a minute apart, and a light aircraft lands at least three minutes after a heavy one that's just ahead of it.
- Reordering drops nobody, changes nobody's size, and never moves a time that has been fixed. It gives each of the others the earliest second that the new order allows.
- No two aircraft are given the same level of one loop, or of two whose middles overlap, and a loop refuses one only when it's full.

The sequencer's search isn't proved. The line checks every order that it proposes, and refuses one that would break a rule.

## What's only tested
- The search finds the order that ends soonest, as compared with trying every order of up to six aircraft, and the line accepts what it finds.
- The aircraft fly what the books say. A watcher checks all four rules against their flights, through busy evenings and random drawing, dragging, erasing, undoing, redoing, blank skies, new flowers and wind. It also checks that each leg ends at the fix, gate or threshold where the next one starts, and that everyone lands in the end.
- The numbers in the table of gaps, the shapes of the paths, the choice of runway and the time saved.
- The picture and the panels. Tests look for the city, runways, routes, loops, fans, aircraft, wakes, wisps and the view from the fence, and read the figures. It has only been run on Chromium's software GPU, so its frame rate on a real one hasn't been measured.

## The code
It's all in site/src. rules/ keeps the books in whole numbers, air/ flies the aircraft, picture/ draws them, and page/ has the controls. Start with rules/line.stet, and then air/tower.stet.

It uses Stet's look, icons, dialog, menus, toasts, tooltips, shortcuts, data_table, undo and gestures. It leaves extra/zoomable, which scales finished markup, since the map is redrawn sharp at each zoom and a drag on it has to draw. The board isn't a data_table, since it's a line of time on which each aircraft is placed by its second.
