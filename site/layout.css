/* Where the panels go, and all that changes in them with the window's shape. A window is wide,
   small or upright, and the last two have compact panels. The panels' own sheets come after this
   one, so a rule here has one more class than the rule that it overrides.

   The panels are measured in rems. So a rem follows the browser's text size only up to --room,
   which is the most that the window's layout can take, and is never held below 16px. */
:root { font-size: min(1rem, max(16px, var(--room))) }

/* These two follow from camera.stet, and camera.tests checks that they still do. */
:root {
  /* A window that isn't upright has 61vh from the horizon down to the child. The camera draws
     1900 mm in that many pixels, and needs 2700 mm across. This is 61vh * 2700 / 1900. */
  --course-width: 87vh;

  /* In an upright window she stands 160px from the bottom, and 68vh - 160px below the horizon. Her
     row reaches 6.8% of that farther down. This is 160px - 0.068 * (68vh - 160px). */
  --below-her-row: calc(171px - 4.6vh);
}

/* A wide window has a column of panels on each side of the course. Each takes 15.5rem with its
   margin, so the two take 31. The layout also needs as many rems as the least wide window has at
   16px, which is 980 / 16 across and 560 / 16 down, in whole rems. */
:root { --room: min((100vw - var(--course-width)) / 31, 100vw / 61, 100vh / 35) }

/* The street can be aimed at through the gaps between the panels. */
.panels {
  position: absolute;
  inset: 1rem;
  display: grid;
  grid-template:
    "title news tools" auto
    "title news company" auto
    "score news legend" 1fr
    "pocket . legend" auto
    / 14.5rem 1fr 14.5rem;
  gap: 0.45rem 1rem;
  pointer-events: none;
}

/* "Play with friends" is too far down to show above a summary, and so has to show beside it. */
.summary { max-width: min(44rem, 100vw - 26rem) }

/* A window is small if it's under either of these limits. The next query repeats them, since a
   query can't use a variable, and no other sheet has them. */
@media (width < 980px) or (height < 560px) {
  /* At 16px, this is 656 by 360, which is about a phone on its side. */
  :root { --room: min(100vw / 41, 100vh / 22.5) }

  .panels {
    inset: 0.5rem;
    grid-template:
      "title company score score" auto
      "pocket . . news" 1fr
      "pocket . . tools" auto
      / auto auto 1fr 25%;
    gap: 0.35rem;
  }

  /* The title gives up its room to the players. */
  .panels.for-match {
    grid-template:
      "company news score" auto
      "pocket news score" 1fr
      "pocket . tools" auto
      / auto 1fr auto;
  }
}

/* The compact panels, for a window that's small or upright. */
@media (width < 980px) or (height < 560px) or (orientation: portrait) {
  .summary { max-width: 44rem }
  .panels .legend { display: none }

  .panels h1 { gap: 0; justify-self: start; font-size: 0.66rem }
  .panels h1 svg { width: 7rem }
  .panels h1.aside { position: absolute; width: 1px; height: 1px; padding: 0; overflow: hidden; clip-path: inset(50%) }

  .toolbar span, .company span { display: none }
  .company.in-match { justify-self: start }
  .company.in-match span { display: inline }

  .panels .scoreboard { display: flex; gap: 0.9rem; justify-self: end; padding: 0.4rem 0.8rem }
  .panels .claimed dd { font-size: 1.3rem }

  .panels .players { gap: 0.1rem; width: 10.5rem; padding: 0.25rem; border-radius: 0.7rem }
  .players li { --miss-size: 0.8rem; gap: 0 0.25rem; padding: 0.1rem 0.25rem; border-left-width: 0.3rem; line-height: 1.15 }
  .players .name, .players .score { font-size: 0.78rem }
  .players .tosses-left { font-size: 0.75rem }

  .panels .announcement { justify-self: end }
  .panels .announcement p { padding: 0.35rem 0.8rem; font-size: 0.8rem }
  .panels .announcement strong { font-size: 1rem }
  .panels .announcement.of-match { justify-self: center }
  .panels .announcement.of-match p { padding: 0.3rem 0.5rem; font-size: 0.75rem; line-height: 1.2 }
  .panels .announcement.of-match strong { font-size: 0.9rem; line-height: 1.2 }

  .panels .pocket { justify-self: start }
  .panels .pocket button { grid-template-columns: 1.65em 1fr; gap: 0.18em 0.41em; align-content: start; padding: 0.59em; font-size: 0.85em }
  .panels .pocket svg { grid-row: auto }
  .panels .pocket small { grid-column: span 2; font-size: 0.85em; line-height: 1.2 }
}

/* An upright window has the panels above and below the course. */
@media (orientation: portrait) {
  /* At 16px, this is 360 by 640, which is a small phone. */
  :root { --room: min(100vw / 22.5, 100vh / 40) }

  .panels {
    grid-template:
      "title company tools" auto
      "score score score" auto
      "news news news" auto
      "pocket pocket pocket" 1fr
      / 1fr auto auto;
  }

  .panels.for-match {
    grid-template:
      "company tools" auto
      "score score" auto
      "news news" auto
      "pocket pocket" 1fr
      / 1fr auto;
  }

  .panels .scoreboard { justify-content: space-between; justify-self: start; width: min(100%, 27rem) }
  .panels .players { grid-template-columns: 1fr 1fr; justify-self: center; width: min(100%, 27rem) }
  .panels .announcement { justify-self: center }
  .panels .pocket { grid-template-columns: repeat(3, minmax(0, 11rem)); justify-self: center }

  /* The pocket needs 5em below her row. */
  .panels .pocket { font-size: min(1rem, max(16px, var(--below-her-row) / 5)) }
}

/* The lowest windows have even less room for the news. */
@media (height < 360px) {
  .panels .announcement.of-match p { padding: 0.2rem 0.4rem; font-size: 0.7rem; line-height: 1.15 }
  .panels .announcement.of-match strong { font-size: 0.8rem; line-height: 1.15 }

  /* The verdict's detail makes way for the news that the game went on elsewhere. */
  .panels .announcement b ~ span { display: none }
}
