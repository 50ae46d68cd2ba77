.scoreboard {
  grid-area: score;
  display: grid;
  grid-template-columns: auto 1fr auto;
  gap: 0.4rem 0.7rem;
  align-self: start;
  margin: 0;
}

dt { font-size: 0.7rem; font-weight: 700; letter-spacing: 0.08em; text-transform: uppercase; color: var(--faint-chalk) }
dd { display: flex; align-items: center; gap: 0.2rem; min-height: 1.5rem; margin: 0; white-space: nowrap }

.claimed { grid-column: 1 / -1 }
.claimed dd { font: 700 2.3rem / 1.1 var(--font-heading); color: var(--both-feet) }

.miss { display: grid; place-items: center; width: var(--miss-size, 1.4rem); height: var(--miss-size, 1.4rem); border: 1.5px solid color-mix(in srgb, currentColor 55%, transparent); border-radius: 50% }
.miss.used { border: 0; background: #e5393b; color: white; animation: pop 0.4s }

progress { width: 100%; min-width: 2.5rem; background: #ffffff1c; contain: inline-size }
.best dd { font-size: 0.9rem }

/* The news has the sky to itself, and so can grow further than the other panels. */
.announcement {
  grid-area: news;
  justify-self: center;
  max-width: 30em;
  font-size: clamp(1rem, min(100vh / 33, (100vw - 33rem) / 22), var(--chosen-size));
  text-align: center;
}

.announcement p { display: grid; margin: 0; padding: 0.55rem 1.3rem; font-size: 0.92em; pointer-events: none; animation: pop 0.3s }
.announcement strong { font: 700 1.36em / 1.35 var(--font-heading); color: var(--tone) }
.announcement .whose { color: #fffaf0 }
.announcement :is(b, em) { font-style: normal; font-weight: 700; color: var(--notice) }

.pocket { grid-area: pocket; display: grid; gap: 0.45rem; align-self: end }

.pocket button {
  display: grid;
  grid-template-columns: 2.3rem 1fr;
  gap: 0 0.7rem;
  align-items: center;
  padding: 0.5rem 0.7rem;
  text-align: start;
}

.pocket button[aria-pressed="true"] { background: #fffaf0; color: var(--slate); box-shadow: 0 0 0 3px var(--slate) }
.pocket svg { grid-row: span 2; width: 100%; height: auto }
.pocket small { color: inherit; opacity: 0.8 }

@media (width < 980px) or (height < 560px) or (orientation: portrait) {
  .scoreboard { display: flex; gap: 0.9rem; justify-self: end; padding: 0.4rem 0.8rem }
  .claimed dd { font-size: 1.3rem }
  .announcement { justify-self: end }
  .announcement p { padding: 0.35rem 0.8rem; font-size: 0.8rem }
  .announcement strong { font-size: 1rem }
  .announcement.of-match { justify-self: center }
  .announcement.of-match p { padding: 0.3rem 0.5rem; font-size: 0.75rem; line-height: 1.2 }
  .announcement.of-match strong { font-size: 0.9rem; line-height: 1.2 }
  .pocket { justify-self: start }
  .pocket button { grid-template-columns: 1.65em 1fr; gap: 0.18em 0.41em; align-content: start; padding: 0.59em; font-size: 0.85em }
  .pocket svg { grid-row: auto }
  .pocket small { grid-column: span 2; font-size: 0.85em; line-height: 1.2 }
}

@media (orientation: portrait) {
  .scoreboard { justify-content: space-between; justify-self: start; width: min(100%, 27rem) }
  .announcement { justify-self: center }
  .pocket { grid-template-columns: repeat(3, minmax(0, 11rem)); justify-self: center }

  /* It needs 5em below her row, and the camera leaves less there as the window gets taller. */
  .pocket { font-size: min(1rem, max(16px, (171px - 4.6vh) / 5)) }
}

@media (height < 360px) {
  .announcement.of-match p { padding: 0.2rem 0.4rem; font-size: 0.7rem; line-height: 1.15 }
  .announcement.of-match strong { font-size: 0.8rem; line-height: 1.15 }

  /* The verdict's detail makes way for the news that the game went on elsewhere. */
  .announcement b ~ span { display: none }
}

/* Forced colors would replace the backgrounds that these are shown by. */
@media (forced-colors: active) {
  .miss.used, .pocket button[aria-pressed="true"] { forced-color-adjust: none; background: CanvasText; color: Canvas }
  progress { forced-color-adjust: none; border: 1px solid CanvasText; background: Canvas }
  progress::-webkit-progress-value { background: CanvasText }
  progress::-moz-progress-bar { background: CanvasText }
}
