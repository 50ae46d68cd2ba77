# Reviews

## 2027-01-08, at 3846f17

A position is where a marker stops, in millimeters across and along. Lanes and rows count from 0. A, P, M and N are the beanbags of TICKET.md.

### What was tried

All of this was on the built site, in Chromium.

- Nine matches of two to four, played with the mouse on random courses: 814 tosses, 36 times playing on and 90 reloads. A separate referee checked the verdicts, scores, turns, rankings, marked squares and where each child stopped, and never disagreed.
- Odd course numbers, up to and past 64 bits. Names with quotes, markup, emoji, Hebrew, Arabic and invisible characters. Keys pressed in a dialog.
- Double clicks and taps on "Play on", "Rematch", "Continue it" and "Replace it", in nine windows from 568 by 300 up.
- Kept matches that were cut short or played on at the wrong point, full or blocked storage, two tabs, and a match of over 2,000 tosses.

No wrong foot, step on a marked square, wrong verdict or wrong score turned up.

### One bug, a small one

**The summary's map can cut off the end of a trail, and leave a child out.**

- Input: Ann and then Ben play course 346. Their tosses stop at stone (980, 2076), stone (1756, 3000), cap (353, 3943), stone (1780, 4842), stone (1000, 5725), cap (1817, 5456), stone (57, 7492), stone (2200, 6935), stone (1540, 7753), stone (-170, 6443), cap (2009, 9247), stone (1901, 8595), cap (2625, 12211), cap (2475, 9761), stone (1743, 11751), stone (2425, 14000) and cap (2311, 15989). To see it, keep those as `match/346`, and open `?match=346`.
- Right answer: the map has Ben's whole trail, and his dot in lane 3, row 33, where he stands. The ticket says that it "shows the whole match", README.md agrees, and its label is "A map of each child's hops and the markers".
- What it did: the map ends with row 32. Ben wins, but his trail runs off the edge and he has no dot, while Ann has hers.
- How often: going by the rows that the map draws, 106 of a casual robot's 4,497 summaries lose some of a trail, and 10 lose a child's dot.

### For the owner to decide

README.md names or allows each of these, so none is counted as a bug. The likeliest to hurt come first.

1. **Should "Play on" in a stale tab replace later play without asking?** Open a finished match in two tabs. In one, play on and toss three times, so that Ann goes from 1.75 m to 2.79 m. Then press "Play on" in the other. After a reload, the three tosses are gone for good, and neither tab said so. "Continue it" also opens the match as it was when that question appeared, even if another tab has tossed since.
2. **How long may a very long match take to open?** The ticket allows playing on "any number of times". The match of four that `long_match` plays in playtest.tests opened in 0.7 s after playing on 10 times, 4.7 s after 30, 80 s after 100 (1,453 tosses) and 235 s after 149. The page can't be used until then. README.md gave 16 s for 100, from another match. It takes hours of play to get there, and this robot's leader never misses.
3. **Should a finished match be forgotten without a question, now that it can play on?** "New course" and "Try a new course" erase it at one press. So does "Rematch", which is the highlighted button. A reload before the rematch's first toss then loses the names too. And if storage is full at the last toss, "Play alone" doesn't ask, and the match comes back a toss short.
4. **Should a child whose square was marked go back without a word?** On course 7, Ann and Ben toss A, P, N, P, N, P, N, P, M, M, M, and play on. Ann last stood in lane 1, row 2, and comes out in row 1. The ticket says "from where she last stood", which SPEC.md forbids here. The news doesn't say that she has moved.
5. **Should "Play on" be offered when nobody can ever get past?** On course 7, beanbags at (500, 1500), (2250, 1500) and (1500, 1500) close two whole rows, which no leap or detour can cross. After six misses the summary offers "Play on", and only then does the news say that the way is closed.
6. **Should names that look the same be refused?** "Ann B" is accepted beside the same name with two spaces, and they're shown alike. A name that's only a zero-width space is accepted, and shown blank. Their colors still differ.

## 2027-01-08, a second look, at 3a2bd8b

The code is as it was in the review above, so its bug and its questions still stand. Q is the beanbag at (2250, 1750).

### What was tried

All of this was on the built site, in Chromium. Touch and the display settings were emulated.

- 28 solo runs on random courses, played by touch on a phone's window, upright and on its side, and by pointer and keys: 980 tosses, 32 detours and 196 reloads, most of them during a turn. A separate referee checked the verdicts, the score, the best, the faded and marked squares, and her foot on each square that she was drawn on. It never disagreed.
- Back and Forward, and leaving the page with a toss in the air.
- Where the focus goes after the dialogs and "Play on", and whether Space then tosses. Two fingers, turning the phone during a drag, and letting go over a panel.
- Larger text, forced colors, dark mode with reduced motion, and windows from 1 by 1 to 5120 by 1440.
- A damaged best score, sound setting and order of kept runs.
- Kept solo runs of 30 to 400 tosses, played to their summaries. The longest pause in that play was 1.2 s.

### Two bugs

**1. In one tab, Back shows an old state of a run or a match, and the next toss erases the later play.**

- Input: open `?course=7` and toss A, for 1.75 m. In the same tab, open the address with no course, as a bookmark would. Make three more tosses, which here got to 4.28 m. Press the browser's Back button, toss once more, and reload.
- Right answer: Back leads to `?course=7`, which has four tosses and 4.28 m, so the next is the fifth. README.md says that a course's address "brings it back just as it was", and that "opening another address forgets nothing". It allows this kind of loss only between two tabs.
- What it did: Back showed 1.75 m, with no sign that there was later play. After the toss and the reload, the run had two tosses and 1.75 m. The other three were gone for good, and nothing had asked.
- A match does the same: five kept tosses became two. So does opening `?course=7`, `?course=8` and `?course=7` again, playing, and going back twice. That showed an empty course, and one toss replaced the whole run.
- To see it, use a real browser with its back/forward cache on, as Chromium's is by default.

**2. With the browser's text set larger, a panel hides the child whose turn it is.** This one is small.

- Input: set the browser's font size to 24 px, which is Chromium's "Very large", in a window of 1280 by 800. On course 7, Ann and Ben toss A, Q and M. It's Ben's turn, in lane 4, row 2.
- Right answer: Ben and the squares ahead of him can be seen. The ticket for matches says that "no panel covers the tossing child's row or one that she can aim at", and README.md lists that as tested.
- What it did: the panel of hopping rules, which can't be closed, covers all of Ben but a bit of his arm. It also covers much of his square, and part of the two ahead. At 20 px, which is "Large", it covers most of him in a window of 1024 by 700. At 16 px it's clear of him in both.

### For the owner to decide

1. **Should the scoreboard work in a high-contrast theme?** With forced colors, a used miss looks just like an unused one, so every player always shows three crosses. The arm's bar is blank, and a match's scoreboard shows neither the players' colors nor whose turn it is. The news still gives each miss and turn. Nothing promises this.
2. **Should a solo summary's buttons stay in sight, as a match's do?** After a run of 77 m, both are out of sight at 844 by 390, and partly so at 1366 by 650. Scrolling the summary reaches them.
