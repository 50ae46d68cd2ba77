# Hopscotch to the Horizon

A distance game on an endless chalk course. Toss a beanbag, a stone or a bottle cap into a square, and a child hops out to it. Each clean landing claims the new ground up to it, but the marker stays, and she can never use that square again. Three unreachable tosses end the run. Two to four friends can also take turns in a match, and play on when it ends.

Point and click to toss, or drag a finger and lift it. On a keyboard, the arrows aim, Space tosses, and 1, 2 and 3 pick a marker. Her aim sways, and more so as she tires. The address holds the course's number, so a friend can try the same one. The browser keeps your best score and your runs, so you can close the page and come back.

It's a web page of HTML and SVG, written in Stet. Stet's pages are experimental, and this one has only been tried in Chromium.

    stet run --watch     # serves the page, and needs Node 22.15 or later
    stet test            # runs the tests, some of them in Chromium
    stet test --scripts  # also tries the built site with Back, larger text and forced colors
    stet prove           # proves the claims
    stet release         # writes the site to site/dist

## The rules

SPEC.md leaves these open, and this is how the page settles them.

- **Hopping.** She hops to a square that shares a side or a corner with hers, in any direction, but never straight from one foot to the other. Between two squares for both feet, she can also leap straight over one space, whatever is in it.
- **Reaching a marker.** She stops on a free square next to it, and makes the next toss from there.
- **Marked squares.** A marker forbids every square that it touches, whether or not it scored.
- **Chalk** means a square's outline. The footprint and the letter inside it don't count.
- **Scoring.** A toss scores the distance past the farthest marker that she has reached. One on chalk or on bare sidewalk scores zero, but it's only a miss if it's unreachable. Otherwise she hops out to it, and that ground is lost for good.
- **The drawn squares** run from the start to beyond the horizon. A route may use any of them, even those out of sight.
- **Detours.** If markers have closed the course, then after the first or second miss she chalks the fewest new squares that get around them, up to six. If none can, she gets as far as she can. Otherwise one bad marker would cost all three misses. The toss is judged before she draws them.
- **The route preview** is for the middle of the lit cell, so it holds still as she sways. A marker that crosses that cell's edge can be reached though it said "No route", or be a miss though it showed one. It has a spot on each square that she'd land on, and an arch for a leap.
- **While she waits** in front of a marker, she fades, so that it and the lines around it show.
- **Her sway** begins each turn, the first included, at a point that can't be foreseen. So tossing at once is no steadier than tossing blindly later.
- **A summary's buttons stay in sight,** alone or in a match, and the rest scrolls if it has to. The distance, or who won, shows without scrolling.
- **A summary's map** shows each whole trail, each child's dot in a match, and every marker that stayed. A long one wraps onto several strips.
- **Text follows the browser's setting** where there's room. Where there isn't, it stays smaller, but is never shrunk below what a setting of 16 px gives. So on a small phone only "How to play" grows. Words that are drawn on the course keep their size.
- **A used miss is a disc with a cross, and an unused one is an empty ring.** With forced colors, the panels take the theme's, but each player keeps her own, and a map keeps its dark ground. Whose turn it is and the marker that's picked are shown in reverse.
- **A run outlasts the page,** as below.

### Kept runs

- The browser keeps one run for each course that has been tossed on. That course's address brings it back just as it was, and a finished one comes back as its summary.
- A toss is kept as it leaves her hand. If the page goes during that turn, the run comes back with the turn finished, and that's when the toss counts toward the best.
- An address with no course, or a garbled one, opens the unfinished run that was last tossed in. If there's none, it picks a course at random.
- "New course" and the summary's two buttons forget the run that they leave, and no other, and only as this page has shown it. Opening another address forgets nothing. If a course that's picked at random has a kept run, that comes back.
- A kept run that can't be read, or has a toss that she couldn't have made, is dropped, and its course starts afresh. The best score stays.
- The browser asks before a reload or leaving only if the run under way couldn't be saved. Play goes on either way. If you then leave, the run comes back as it last was saved.
- If the whole browser is killed, it can lose its last minute of saves.

A run is kept as the markers that were tossed, and when a match played on, and the rules judge those again. So a change to how a course is drawn, a route or a detour is chosen, a marker flies or a child comes back out would alter or drop the runs and matches that players have kept.

### A page that's behind

No page replaces or forgets kept play that it hasn't shown. This holds for a second tab, and for a page that Back returns to.

- A page is behind if what's kept for its run or match isn't what it last kept or brought back.
- It then catches up, showing what's kept as a reload would. It does so when it comes back into view, and at the latest when it's asked to toss, play on, replay or rematch. That request isn't carried out, and a double click on "Replay" or "Rematch" is one request.
- Until the next toss in that run or match, the news says that the game went on elsewhere. So does a summary, since it can cover the news. In a window under 360 px high, that takes the place of the verdict's detail.
- Leaving for another course forgets only the page's own play. That doesn't include tosses that it caught up with while it was asking whether to leave.
- If nothing is kept any more, or it's damaged, the page carries on, and its next toss keeps the whole run.
- Tosses that couldn't be saved don't make a page behind, but are given up if it catches up.
- **If two tabs toss in the same instant, one of those tosses can be lost,** since a browser has no lock on what it keeps.

### Matches

Two to four players can play a match on one device. The rules above hold for each of them, and these are added.

- **Starting.** "Play with friends" asks who's playing, and starts a fresh match on the current course. If one is kept there, it offers to continue or replace that. "Play alone" returns to that course's solo run, and forgets nothing.
- **Names** are trimmed, and a blank one becomes "Player 2", by its place. One of over 12 characters is refused with a reason, and so are two that match, ignoring case. An accented letter or an emoji is one character.
- **Each player** has her own child, color, place, score, misses and arm. All begin on the starting square, and toss in the order given. She scores the ground past the farthest marker that she herself has reached.
- **The course is shared.** Anyone's marker forbids its squares to everyone. Children never block each other, and may share a square.
- **A detour** is planned for the child who missed, and anyone may use it. Her way counts as closed wherever markers have closed it, even beyond her horizon. The news doesn't offer a detour for her last toss, since she couldn't use it.
- **Catching.** If a marker stops touching a square that another child stands on, she catches it, or the earliest in the order does if several could. It doesn't stay, scores nothing, loses no ground, isn't a miss and earns no detour. It still uses a toss and tires the arm.
- **The end.** Each player starts with ten tosses. After her third miss, her child goes in for dinner: she leaves the course, keeps her score and is skipped. One who has only used up her tosses stays put. The match ends when nobody has a toss to make.
- **Places** go by the highest score, and then the fewest misses. Players still level share their place, so after two winners comes third.
- **Between turns** the view stays on the result, and then moves to the next child. No toss is taken until it's there. The faded squares, the preview and the news are for her.
- **Each child keeps to her own strip of a square,** so that they can share one. Her toss is still judged from its middle. A waiting child is drawn under the markers and the ring, and fades in front of them.
- **Afterward,** they can play on, as below. "Rematch" starts the same course afresh, with the first player moved to last. "Try a new course" and "New course" take the same players, in the same order, to a course that has no kept match. Each player keeps her color, and all three forget just the match that they leave.

### Playing on

A match's summary offers "Play on", any number of times. A solo run's doesn't.

- Every player gets exactly five tosses, whatever she had left, and her misses go back to none. From then on, only the misses since count, toward dinner, a detour and her place.
- The children who went in come back out, and each child carries on from where she last stood.
- **If a marker has landed on a child's square since she went in,** she can't stand there, and the marker stays. So she comes back out on the last square that she hopped on that's still free, and is no farther along the course. No toss can touch the starting square, so there always is one. She keeps her score and her ground.
- No score, marker or square changes, and each arm is as tired as it was.
- The first player in the order tosses first, and the view is on her child at once. The news says that the match plays on, in place of the last verdict, until the next toss.
- The summary's scores and its map are of the whole match.

### Kept matches

- The browser keeps one match for each course, beside its solo run, by the rules for kept runs. So it's kept from its first toss.
- A match's address is `?match=7`, and asks who's playing if no match is kept there. Closing that question opens the course's solo run.
- "Continue it" opens the match as it's kept at that moment, or as it was offered if it's no longer kept. "Replace it" asks again if the match has changed, and so does "Start the match", even if none was kept when the question appeared.
- An address with no course opens whichever unfinished run or match was last tossed in.
- "Play on" is kept at once, just as a toss is, and the match is then unfinished again.
- A kept match is also dropped if its players couldn't have started one, or if it played on before it had ended.
- A match never counts toward the best.
- Going between a run and a match asks first if the one under way couldn't be saved.

## What's proved

These hold for every course and every toss, alone or in a match. They're proved of the rules, and what the page draws is only tested. "She" is the player who tosses, and her misses are those since the match last played on. Positions are whole millimeters, and a marker is a disc.

**Her route**

- Every step of her route is on a drawn square that nobody's marker touches, including the one just tossed. It's made with that square's foot, by a legal hop or leap. The route starts where she stands and ends beside the marker.
- A toss that isn't caught is a miss exactly when no such route exists. The verdict says "Unreachable!" only if the course still has none after the turn. If the miss earned a detour, it says "She was stuck!"
- A square counts as one that she can get to exactly when a legal route ends on it. That decides which squares are faded.

**The score and the verdict**

- A marker that touches chalk scores zero, and so does one that's unreachable, caught or in no square. Any other scores just the new ground, so the total never exceeds the distance to the farthest marker that she has reached.
- A run starts with nothing claimed. Each toss adds just its own score to the total, and a miss adds one to the misses.
- A marker that she reaches is called "On the line" exactly when it touches chalk, and "Off the course" exactly when it touches no square. Any other that she reaches lies wholly inside a square.
- The verdict congratulates her exactly when the toss scored, and then gives that toss's score. Writing that in meters is only tested.
- A solo run is over exactly when three tosses have been unreachable, and it then takes no more.

**A match**

- Every child who hasn't gone in for dinner stands on a drawn square that no marker touches.
- A toss never changes another player's square, score, misses or count of tosses, which is what tires her arm.
- A marker is caught exactly when it touches the square of another child who hasn't gone in. If several could catch it, the earliest in the order does. The verdict says "Caught!" of just those markers, and the name in it is only tested.
- A caught marker counts as a toss. It doesn't stay, isn't a miss and earns no detour, and the child who tossed it keeps her square and her ground.
- The turn goes to the next player around who has a toss to make. Nobody makes more than the ten that she starts with, or the five that playing on gives her, or any after her third miss. The match is over exactly when everyone has made them all or missed three.
- A player's place is one more than the number who have a higher score, or the same with fewer misses. The ranking has everyone once, in order of place. The heading that names the winners is only tested.

**Playing on**

- A match can play on exactly when it's over, and a solo run never can.
- That changes no score, marker or square, and nobody's ground or count of tosses, which is what tires her arm.
- Everyone then has exactly five tosses and no misses, and it's the first player's turn.
- Every child is then on a drawn square that no marker touches. She stays where she last stood, if that square is free. Otherwise she goes to one that she stood on earlier, no farther along the course. That it's the latest of those is only tested.
- The verdict says "The match plays on" from then until the next toss, and at no other time.

**The course**

- Every marker that isn't caught stays where it fell, and a square never changes once it's drawn. Every square is in one of the five lanes, and none is behind the start.
- However she aims, no marker ends up on the square that she's standing on, on the starting square, or more than 5.05 m ahead of her.
- Leaving markers aside, the course can be hopped from the start to at least 30 rows beyond every child. That's farther than any toss goes, and beyond the horizon both before and after she hops out to it.
- A detour comes only after her first or second miss, and only if she had no legal route to the far end of the course that's been drawn. It has at most six squares, each of them new, for both feet and under no marker.
- Apart from a detour, squares are only added beyond that far end, and only after she has reached a marker.

**A run or a match that's brought back**

A run is kept as a record of its course, its players, the markers that they tossed and when they played on.

- That record brings back exactly the same run, including whose turn it is, however often it has played on.
- Any record, even a damaged one, is either refused or played through by the rules, just as it's written. So the rules above hold whatever was stored.
- A record is refused if it plays on anywhere but at a match's end, or has a toss after the end without playing on.
- It's also refused if a marker is on her own square, off the sidewalk, or where no toss within her range could stop. How much her sway adds to that range is only tested.

**Replacing and forgetting what's kept**

- Saving first reads what's kept. It writes only if that's missing, can't be brought back, or has just the players, tosses and playing on that the page says it has seen.
- Forgetting erases a run or a match only if it's just what the page says it has seen.
- That the page says so truthfully, and catches up, is only tested.

**A summary's map** is long enough for every square that a child has hopped on or stands on, and for every marker that stayed. Its width, and drawing those on it, are only tested.

**The rules always finish.** Starting a run, bringing one back, finding where she can hop, judging a toss, playing it and playing on never loop forever or panic, unless memory runs out. They can be slow, as below.

The main claims are in run.stet, players.stet, route.stet, flight.stet, replay.stet, kept.stet, map_sheet.stet, horizon.stet and wording.stet. The terms that they use are defined in grid.stet, marker.stet, course.stet, route.stet and chalker.stet.

### Where the proofs stop

- No claim says what the page draws, or that it hands the rules the right aim.
- No claim covers what's written to the browser for a run, reading it back, dropping a damaged one, or choosing which run to open or forget. Nor does one say that a run kept by an earlier version of the page comes back the same.
- No claim covers names, the best score, or that a match has two to four players.
- No claim says that she ever gets a detour, that one helps, or that the news of the way ahead is right.
- The code for aiming, flight, the horizon, the verdict, the news, storage, the map, the animation and the views isn't proved never to panic. What's claimed of it holds whenever it doesn't.
- The horizon is covered where a turn starts and where it stops. If a route went far past its marker and doubled back, the player could glimpse the course's end on the way.
- No claim says how long anything takes. Turns get slower as the course grows, and so does opening a kept run or catching up with one, above all one with many misses. These times to open one were measured by hand, in Chromium on a desktop machine, and vary with how it was played.

| What's kept | Time to open |
|-|-|
| A solo run of 160 tosses | 0.6 s |
| A solo run of 640 tosses | 1.5 s |
| A match of four, 39 tosses in | 0.2 s |
| One that has played on 10 times | 0.3 to 0.7 s |
| 30 times | 1 to 5 s |
| 100 times | 16 to 80 s |
| 149 times | about 4 minutes |

## What's only tested

- That the page shows what those rules decide: the squares, their fading, the route preview, the verdict, the score and the summary. Nearly all of these tests use the start of course 7.
- That the chalk and all three markers are drawn within 2 mm of where they're judged, in a desktop's window and a phone's, after the camera has moved. The chalk and a beanbag are also measured while it moves.
- Her feet at every frame of several turns, with each foot, a leap over a marker, a miss and a detour.
- That her route has the fewest hops.
- That no six squares would get her farther than her detour does, and no fewer would get her as far. It's compared with every choice, on small and crowded courses.
- That the news says the way is closed just when it is, and offers a detour just when a miss would open it.
- That no miss would have been reachable if more of the course had been drawn.
- A run of over 160 tosses and 300 m, with its detour and its end, played without the page. The page brings it back just after the detour.
- The rules for kept runs, with reloads during a turn, two tabs, damaged runs and full storage. Picking a kept course at random isn't tested.
- The rules for a page that's behind, with two pages taking random steps against a model of them, and with Back in Chromium's own back/forward cache.
- That a toss made at once strays as much as a later one, however the turn began. Most other page tests start her sway from nothing, so that they can land an exact toss.
- That a leap's arch clears the middle of the space between, that she fades in front of a marker, and that the ring is on top. Their colors were only judged from pictures.
- Whole matches, toss by toss, against a slow referee that's written from the rules' words. Each plays on twice.
- That eight solo runs come back just as they did before there were matches.
- A match on the page: names, the scoreboard, the preview of a catch, whose news and faded squares are shown, the view's move to a child 15 m away, the summary and a rematch.
- Playing on, on the page: the button, the scoreboard, the news, the view, the next summary and its map, and that it's kept at once, with full storage and another tab too.
- That up to four children on one square don't overlap in head or dress, and that a waiting one is under the markers and the ring.
- The rules for kept matches, and that a match never counts toward the best. Skipping a course that has a kept match is tested without the page.
- Each marker's range, skid and sway, the controls and the best score.
- That no panel is cut off, or covers her row or one that she can aim at, in 45 windows from 568 by 300 and 360 by 640 up. That includes a match of four with names of 12 wide letters, and a score of over 100 m. In the same windows, every summary shows its result and its buttons, after a run of over 300 m too.
- That the panels, the dialogs and the shortest summaries still fit with the browser's text at 18, 20 and 24 px, in those windows and seven more, and that text grows in a large one.
- That a map has a trail that passes its marker, and markers at both verges and along a run of over 300 m.
- From pictures, that the misses, the arm's bar, the turn, the players' colors, the picked marker and a map's trail show in the usual theme, and with dark or light forced colors. Those were emulated, and no real high-contrast theme was tried.

A test plays a turn with the sound on, but nothing checks how it sounds.

## The code

It's all in site/src. The scripts in test/ drive Chromium themselves, since Stet's page tests can't set the browser's text size, force its colors or use its back/forward cache.

| Part | Files |
|-|-|
| The rules, which have no vars or views | grid, marker, course, route, chalker, detour, flight, lineup, players, run, replay |
| Only claims and lemmas | horizon, proofs/chalker, proofs/flight |
| Other plain functions | camera, motion, map_sheet, wording |
| State and input | game, hand, sway, keys, kept, best, sound, frames |
| The picture | scene, sky, street, ground, squares, guides, marker_art, child |
| The panels | app, title, panels, scores, toolbar, who_plays, help, summary, journey |

A match is a `Run` that has several players, so one set of rules and claims serves both.

The page uses Stet's look, icons, dialogs, tooltips and shortcuts, and its data table for a match's ranking. A match's scoreboard is a list and not a data table, since on a phone it has to fold into two lines a player, two abreast, with no header. A toss's verdict isn't a toast, since it has to stay until the next toss. The summary is a plain panel and not a dialog, since a dialog can be dismissed and there's no game left behind it.
