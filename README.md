# Hopscotch to the Horizon

A distance game on an endless chalk course. Toss a beanbag, a stone or a bottle cap into a square, and a child hops out to it. Each clean landing claims the new ground up to it, but the marker stays, and she can never use that square again. Three unreachable tosses end the run.

Point and click to toss, or drag a finger and lift it. On a keyboard, the arrows aim, Space tosses, and 1, 2 and 3 pick a marker. Her aim sways, and more so as she tires. The address holds the course's number, so a friend can try the same one. The browser keeps your best score, but a reload starts the run again.

It's a web page of HTML and SVG, written in Stet. Stet's pages are experimental, and this one has only been tried in Chromium.

    stet run --watch    # serves the page, and needs Node 22.15 or later
    stet test           # runs the tests, some of them in Chromium
    stet prove          # proves the claims
    stet release        # writes the site to site/dist

## The rules

SPEC.md leaves these open, and this is how the page settles them.

- **Hopping.** She hops to a square that shares a side or a corner with hers, in any direction, but never straight from one foot to the other. Between two squares for both feet, she can also leap straight over one space, whatever is in it.
- **Reaching a marker.** She stops on a free square next to it, and makes the next toss from there.
- **Marked squares.** A marker forbids every square that it touches, whether or not it scored.
- **Chalk** means a square's outline. The footprint and the letter inside it don't count.
- **Scoring.** A toss scores the distance past the farthest marker that she has reached. One on chalk or on bare sidewalk scores zero, but it's only a miss if it's unreachable. Otherwise she hops out to it, and that ground can't be claimed later.
- **The drawn squares** run from the start to beyond the horizon. A route may use any of them, even those out of sight.
- **Detours.** If markers have closed the course, then after the first or second miss she chalks up to six new squares to get around them, where there's room. Otherwise one bad marker would cost all three misses. The toss is judged before she draws them.

## What's proved

These hold for every course and every toss. Positions are whole millimeters, and a marker is a disc.

- Every step of her route is on a drawn square that no marker touches, including the one just tossed. It's made with that square's foot, by a legal hop or leap. The route starts where she stands and ends beside the marker.
- A toss is called unreachable exactly when no such route exists.
- A marker that touches chalk scores zero, and so does one that's unreachable or in no square. Any other scores just the new ground, so the total never exceeds the distance to the farthest marker that she has reached.
- A marker that she reaches is called "On the line" exactly when it touches chalk, and "Off the course" exactly when it touches no square. Any other lies wholly inside a square. The verdict is a good one exactly when the toss scored.
- The run is over exactly when three tosses have been unreachable, and it then takes no more.
- Every marker stays where it fell, and a square never changes once it's drawn.
- Leaving markers aside, the course can be hopped from the start to at least 30 rows beyond where she stands. That's past the horizon, past the longest toss that any aim, sway and luck can make (5.05 m), and past the horizon from wherever that toss has her stop.
- A detour comes only after the first or second miss, and only if no legal route got to the last row that was drawn. It has at most six squares, each of them new, for both feet and under no marker. The only other squares that a toss adds are beyond that last row, and a miss adds none of those.
- Every square is in the five lanes that the page draws, and none is behind the start.
- Starting a run, judging a toss and playing it always come to an end, and never panic, however long the run has been, unless memory runs out.
- The squares that the search calls reachable are exactly those that some legal route ends on.
- However she aims, no marker ends up on the square that she's standing on.

The claims are in run.stet, route.stet and flight.stet, and the terms that they use are defined in course.stet and marker.stet.

## What's only tested

- That the page shows what those rules decide: the squares and their lines, the markers, each square that she lands on and her feet there, the route preview, the score and the summary.
- That her route has the fewest hops, and that the faded squares are those that she can't get to.
- That she gets a detour when one would help, and that it gets her farther.
- Each marker's range, skid and sway, the controls, the best score, and the layout on a phone.

A test plays a turn with the sound on, but nothing checks how it sounds.

## The code

It's all in site/src.

| Part | Files |
|-|-|
| The rules, which have no vars or views | grid, marker, course, route, chalker, detour, flight, run |
| Other plain functions | camera, motion, wording |
| State and input | game, hand, keys, best, sound, frames |
| The picture | scene, sky, street, ground, squares, guides, marker_art, child |
| The panels | app, title, panels, toolbar, help, summary, journey |

The page uses Stet's look, icons, dialogs, tooltips and shortcuts. A toss's verdict isn't a toast, since it has to stay until the next toss. The summary is a plain panel and not a dialog, since a dialog can be dismissed and there's no game left behind it.
