# Hopscotch to the Horizon

This is a distance game on an endless chalk course. You toss a marker into a square, and a child hops out to it. Each clean landing claims the new ground up to it, but the marker stays, and she can never use that square again. Three tosses that she can't reach end the run. Two to four friends can also take turns in a match.

It's a web page of HTML and SVG, written in Stet.

## Start it and play

Run this in the project's folder. It needs Stet, and Node 22.15 or later.

    stet run

Then open http://127.0.0.1:8080/?course=7, and try these steps. Keep the mouse still, since moving it over the course also aims.

1. Press 1 to pick the beanbag. Press the left arrow five times, and the up arrow three times. The swaying ring is now in the nearest square marked R on the left-hand branch.
2. Press Space. The beanbag lands there, and the child hops two squares to stand beside it. The news says "A clean landing.", and you've claimed about 1.8 m.
3. Press the left arrow ten times. The ring is now at the edge of the sidewalk, and the page says "No route".
4. Press Space, and the news says "Unreachable!" Do that twice more, and a summary shows your distance and a map of the run.
5. Press "Replay course 7" to start again, or "Play with friends" to start a match.

You can also point and click to toss, or drag a finger and lift it. Her aim sways, and more so as she tires. The keys 1, 2 and 3 pick a marker, and each skids in its own way:

| Marker | It flies up to | It then | It's this wide | Her aim sways |
|-|-|-|-|-|
| Beanbag | 1.65 m | stops almost dead | 18 cm | least |
| Stone | 2.2 m | slides straight on, about a quarter as far again | 13 cm | more |
| Bottle cap | 2.65 m | skates about half as far again, and curls right | 9.6 cm | most |

Luck makes the stone's and the cap's skids a little longer or shorter. The address holds the course's number, so a friend can try the same one. The browser keeps your best score and your runs, so you can close the page and come back.

## What's proved

These hold for every course and every toss, alone or in a match. They're proved of the rules, and not of what the page draws. Positions are whole millimeters, and a marker is a disc.

- **Her route is legal.** It runs from her square to one beside the marker, by legal hops and leaps. Each step is made with its square's foot, and none is on a marked square. A toss that isn't caught is a miss exactly when there's no such route. A square counts as one that she can get to exactly when a legal route ends on it.
- **The score is right.** A marker that touches chalk scores zero, and so does one that's unreachable, caught or in no square. Any other scores just the new ground. A solo run ends exactly at its third miss.
- **The verdict's headline is true** of the toss, and congratulates her exactly when she scored. It says "Unreachable!" only if there's still no route after any detour.
- **The course holds.** Markers that aren't caught stay, and squares never change. No toss ends on her own square, on the start, or over 5.05 m ahead. Leaving markers aside, the course can be hopped to at least 30 rows beyond every child, which is past any toss and the horizon. A detour has at most six new squares, and comes only after her first or second miss, when her way was closed.
- **A match is fair.** Catching, the order of turns, the number of tosses, the end and the places follow the rules below. A toss changes no other player's square, score, misses or arm, and no child on the course stands on a marked square.
- **Playing on** is possible exactly when a match is over. It gives everyone five tosses and no misses, and changes no score, marker, square or arm. A child is moved only if her square is marked, and then to a free one that she has stood on, no farther along.
- **A run's moves bring back exactly that run.** Any list of moves, even a damaged one, is either refused or played through by the rules. It's refused if no toss in her range could stop where a marker did, if a toss comes after the end, or if it plays on anywhere but at a match's end.
- **Saving and forgetting** touch only what the page says it has seen, though saving also replaces what can't be brought back.
- **A summary's map is long enough** for every hop, every child and every marker that stayed.
- **The rules always finish.** Starting a run, bringing one back, finding where she can hop, judging a toss, playing it and playing on never loop forever or panic, unless memory runs out.

## What's only tested

- **The page shows what the rules decide,** including the distances in meters, the winners' names, the map and the best score. It hands the rules the right aim, and two to four players whose names are allowed. Chalk and markers are drawn within 2 mm of where they're judged, and her feet are checked frame by frame. Nearly all of these tests use the start of course 7.
- **The choices are the best ones.** Her route has the fewest hops, she gets a detour that goes as far as any could, and a moved child goes to her latest free square. The news of the way ahead is true, and no miss is due to the course's not being drawn far enough. A slow referee also follows whole matches.
- **Each marker's range, skid and sway** are as described, including how much her sway adds to her range. Tossing at once is no steadier than tossing later.
- **The page keeps runs by the rules below.** That covers the stored text, old and damaged saves, full storage, and choosing which run to open or forget. It also covers whether the page is truthful about what it has seen, and catches up, with two pages taking random steps and with Chromium's real back/forward cache.
- **Everything fits.** No panel is cut off or covers a row in play, and a summary shows its result and its buttons, in about 50 windows from 568 by 300 and 360 by 640 up. The panels, dialogs and shortest summaries are also tried with text of up to 24 px. Pictures show that states can be told apart with forced colors.

The code for aiming, flight, the horizon, the wording, storage, the map, the animation and the views isn't proved never to panic. What's claimed of it holds whenever it doesn't.

## The rules

SPEC.md leaves these open, and this is how the page settles them.

### Tossing and hopping

- She hops to a square that shares a side or a corner with hers, in any direction, but never straight from one foot to the other. Between two squares for both feet, she can also leap straight over one space, whatever is in it.
- She stops on a free square next to the marker, and makes the next toss from there. Her route may use any drawn square, even one that's out of sight.
- A marker forbids every square that it touches, whether or not it scored.
- A toss scores the distance past the farthest marker that she has reached. One on chalk or on bare sidewalk scores zero, but it's only a miss if it's unreachable. Otherwise she hops out to it, and that ground is lost for good. Chalk means a square's outline, and not the footprint or the letter inside it.
- If markers have closed the course, then after her first or second miss she chalks a detour, so that one bad marker doesn't cost all three misses. It's the fewest new squares that get around them, up to six, and each is for both feet. If none can, she gets as far as she can. The toss is judged before she draws them, and its verdict is "She was stuck!"
- The course is five lanes wide, and begins at the starting square. Apart from a detour, squares are only added beyond its far end, after she has reached a marker.
- Her sway begins each turn, the first included, at a point that can't be foreseen.

### Matches

Two to four players share one device and one course. The rules above hold for each of them, and these are added.

- "Play with friends" asks who's playing, and starts a fresh match on the current course. If one is kept there, it offers to continue or replace that. "Play alone" returns to that course's solo run.
- Names are trimmed, and a blank one becomes "Player 2", by its place. One of over 12 characters is refused with a reason, and so are two that match, ignoring case. An accented letter or an emoji is one character.
- Each player has her own child, color, place, score, misses and arm. All begin on the starting square, and toss in the order given. She scores the ground past the farthest marker that she herself has reached. A match never counts toward the best.
- Anyone's marker forbids its squares to everyone. Children never block each other, and may share a square.
- A detour is planned for the child who missed, and anyone may use it. Her way counts as closed wherever markers have closed it, even beyond her horizon. The news doesn't offer a detour for her last toss, since she couldn't use it.
- If a marker stops touching a square that another child stands on, she catches it, or the earliest in the order does if several could. It doesn't stay, scores nothing, loses no ground, isn't a miss and earns no detour. It still uses a toss and tires the arm.
- Each player starts with ten tosses. After her third miss, her child goes in for dinner: she leaves the course, keeps her score and is skipped. One who has only used up her tosses stays put. The match ends when nobody has a toss to make.
- Places go by the highest score, and then the fewest misses. Players still level share their place, so after two winners comes third.
- "Rematch" starts the same course afresh, with the first player moved to last. "Try a new course" and "New course" take the same players, in the same order, to a course that has no kept match. Each player keeps her color.

A match's summary also offers "Play on", any number of times.

- Every player gets exactly five tosses, whatever she had left, and her misses go back to none. From then on, only the misses since count, toward dinner, a detour and her place. No score, marker or square changes, and each arm is as tired as it was.
- The children who went in come back out, and each child carries on from where she last stood. If a marker has landed there since, she comes out on the last square that she hopped on that's still free, and is no farther along the course. No toss can touch the starting square, so there always is one. She keeps her score and her ground.
- The first player in the order tosses first, and the view is on her child at once. Until the next toss, the news says that the match plays on, in place of the last verdict.
- The next summary's scores and its map are of the whole match.

### What the browser keeps

In this section, a game is a solo run or a match. The browser keeps one of each for every course, from its first toss.

**Saving.** A toss is kept as it leaves her hand, and "Play on" is kept at once, which makes the match unfinished again. If the page goes during a turn, the game comes back with that turn finished, and that's when the toss counts toward the best. If a save fails, play goes on. Only then does the page ask before a reload, leaving, or going between a run and a match, and only if the game is unfinished. If you then leave, it comes back as it last was saved.

**Opening.** `?course=7` brings back that course's run just as it was, and `?match=7` its match. A finished game comes back as its summary. If no match is kept, its address asks who's playing, and closing that question opens the solo run. An address with no course, or a garbled one, opens the unfinished game that was last tossed in, or else a course at random. If a course that's picked at random has a kept run, that comes back.

**Forgetting.** "New course", "Try a new course", "Replay" and "Rematch" forget the game that they leave, and no other. "Play alone" and opening another address forget nothing. A kept game is dropped if it can't be read, has a toss that she couldn't have made, has players who couldn't have started it, or played on before it had ended. It then starts afresh, and the best score stays.

**Catching up.** No page replaces or forgets kept play that it hasn't shown, whether it's a second tab or a page that Back returns to.

- A page is behind if what's kept for its game isn't what it last kept or brought back. Tosses that couldn't be saved don't make it behind, but are given up if it catches up. If nothing is kept any more, or it's damaged, the page carries on, and its next toss keeps the whole game.
- A page that's behind catches up, and shows what's kept as a reload would. It does so when it comes back into view, and at the latest when it's asked to toss, play on, replay or rematch. That request isn't carried out, and a double click on "Replay" or "Rematch" is one request.
- Until the next toss in that game, the news and any summary say that the game went on elsewhere. In a window under 360 px high, that takes the place of the verdict's detail.
- Leaving for another course forgets only the page's own play. That doesn't include tosses that it caught up with while it was asking whether to leave.
- "Continue it" opens the match as it's kept at that moment, or as it was offered if it's no longer kept. "Replace it" asks again if the match has changed, and so does "Start the match", even if none was kept when the question appeared.

### What the page shows

- Squares that she can't get to are faded. The route preview has a spot on each square that she'd land on, and an arch for a leap.
- While she waits in front of a marker, she fades, so that it and the lines around it show. In a match, a waiting child is drawn under the markers and the ring, and fades in front of them. Each child keeps to her own strip of a square, though her toss is judged from its middle.
- Between a match's turns, the view stays on the result, and then moves to the next child. No toss is taken until it's there. The faded squares, the preview and the news are for her.
- A summary shows the distance or who won, and its buttons, without scrolling, and the rest scrolls if it has to. Its map shows each whole trail, each child's dot in a match, and every marker that stayed. A long map wraps onto several strips.
- Text follows the browser's setting where there's room. Where there isn't, it stays smaller, but never below what a setting of 16 px gives. So on a small phone only "How to play" grows. Words that are drawn on the course keep their size.
- A used miss is a disc with a cross, and an unused one is an empty ring. With forced colors, the panels take the theme's, but each player keeps her own, and a map keeps its dark ground. Whose turn it is and the marker that's picked are shown in reverse.

## Known limits

- Stet's pages are experimental, and this one has only been tried in Chromium. Forced colors were emulated, the guides' colors were only judged from pictures, and nothing checks how the game sounds.
- The route preview is for the middle of the lit cell, so that it holds still as she sways. A marker that crosses that cell's edge can be reached though it said "No route", or be a miss though it showed one.
- If a route went far past its marker and doubled back, the player could glimpse the course's end on the way.
- If two tabs toss in the same instant, one of those tosses can be lost, since a browser has no lock on what it keeps. If the whole browser is killed, it can lose its last minute of saves.
- A game is kept as its moves, which the rules judge again. So a change to how a course is drawn, a route or a detour is chosen, a marker flies or a child comes back out would alter or drop the games that players have kept. Only tests guard against that.
- Turns get slower as the course grows, and so does opening a kept game or catching up with one, above all one with many misses. These times were measured by hand on a desktop machine, and vary with how it was played.

| What's kept | Time to open |
|-|-|
| A solo run of 160 tosses | 0.6 s |
| A solo run of 640 tosses | 1.5 s |
| A match of four, 39 tosses in | 0.2 s |
| One that has played on 10 times | 0.3 to 0.7 s |
| 30 times | 1 to 5 s |
| 100 times | 16 to 80 s |
| 149 times | about 4 minutes |

## The code

    stet run --watch     # serves the page, and rebuilds it as you edit
    stet test            # runs the tests, some of them in Chromium
    stet test --scripts  # also runs the scripts in test/ on the built site
    stet prove           # proves the claims
    stet release         # writes the site to site/dist

The program is in site/src, where each file begins by saying what it's for.

| Part | Files |
|-|-|
| The rules, which have no vars or views | grid, marker, course, route, chalker, detour, flight, lineup, players, run, replay |
| Only claims and lemmas | horizon, proofs/chalker, proofs/flight |
| Other plain functions | camera, motion, map_sheet, wording |
| What the browser keeps | kept, bookmark, address, best |
| The game in play | game, session, turn, viewpoint |
| Input, time and sound | hand, sway, keys, clicks, frames, sound |
| The picture | scene, sky, street, ground, squares, guides, marker_art, child |
| The panels | app, title, panels, scores, toolbar, who_plays, help, summary, journey |

A match is a `Run` that has several players, so one set of rules and claims serves both. The main claims are in run, players, route, flight, replay, kept, map_sheet, horizon and wording.

To follow a toss, start in session.stet, which takes the player's requests. It asks its `Bookmark` whether the page is behind, has the `Run` play the toss, and keeps the run's `Moves`. Then turn.stet acts it out, and hands the result to game.stet, which holds the run that the views draw.

site/layout.css places the panels for each shape of window, and site/style.css has the colors. Every other sheet styles the file that it's named after.

The tests are the .tests files, and their shared helpers are in site/src/testing, where course_7.tests has a map of that course. The scripts in test/ drive Chromium themselves, for what page tests can't set up: larger text, forced colors, the back/forward cache and thousands of kept runs. The spec functions, the numbers in claims, the referee, the ruler, the stored text and the model in two_pages.tests repeat the code on purpose, so keep them independent of it.

The page uses Stet's look, icons, dialogs, tooltips and shortcuts, and its data table for a match's ranking. A match's scoreboard is a list and not a data table, since on a phone it has to fold into two lines a player, two abreast, with no header. A toss's verdict isn't a toast, since it has to stay until the next toss. The summary is a plain panel and not a dialog, since a dialog can be dismissed and there's no game left behind it.
