.scoreboard {
  grid-area: score;
  display: grid;
  grid-template-columns: auto 1fr auto;
  gap: 0.4rem 0.7rem;
  align-self: start;
  margin: 0;
}

dt { font-size: 0.7rem; font-weight: 700; letter-spacing: 0.08em; text-transform: uppercase; color: var(--faint-chalk) }
dd { display: flex; align-items: center; gap: 0.2rem; min-height: 1.5rem; margin: 0; white-space: nowrap }

.claimed { grid-column: 1 / -1 }
.claimed dd { font: 700 2.3rem / 1.1 var(--font-heading); color: var(--both-feet) }

.miss { display: grid; place-items: center; width: var(--miss-size, 1.4rem); height: var(--miss-size, 1.4rem); border: 1.5px solid color-mix(in srgb, currentColor 55%, transparent); border-radius: 50% }
.miss.used { border: 0; background: #e5393b; color: white; animation: pop 0.4s }

progress { width: 100%; min-width: 2.5rem; background: #ffffff1c; contain: inline-size }
.best dd { font-size: 0.9rem }

/* The news has the sky to itself, and so can grow further than the other panels. In a wide window,
   the side panels and their gaps take 33rem of the width. */
.announcement {
  grid-area: news;
  justify-self: center;
  max-width: 30em;
  font-size: clamp(1rem, min(100vh / 33, (100vw - 33rem) / 22), var(--chosen-size));
  text-align: center;
}

.announcement p { display: grid; margin: 0; padding: 0.55rem 1.3rem; font-size: 0.92em; pointer-events: none; animation: pop 0.3s }
.announcement strong { font: 700 1.36em / 1.35 var(--font-heading); color: var(--tone) }
.announcement .whose { color: var(--cream) }
.announcement :is(b, em) { font-style: normal; font-weight: 700; color: var(--notice) }

.pocket { grid-area: pocket; display: grid; gap: 0.45rem; align-self: end }

.pocket button {
  display: grid;
  grid-template-columns: 2.3rem 1fr;
  gap: 0 0.7rem;
  align-items: center;
  padding: 0.5rem 0.7rem;
  text-align: start;
}

.pocket button[aria-pressed="true"] { background: var(--cream); color: var(--slate); box-shadow: 0 0 0 3px var(--slate) }
.pocket svg { grid-row: span 2; width: 100%; height: auto }
.pocket small { color: inherit; opacity: 0.8 }

/* Forced colors would replace the backgrounds that these are shown by. */
@media (forced-colors: active) {
  .miss.used, .pocket button[aria-pressed="true"] { forced-color-adjust: none; background: CanvasText; color: Canvas }
  progress { forced-color-adjust: none; border: 1px solid CanvasText; background: Canvas }
  progress::-webkit-progress-value { background: CanvasText }
  progress::-moz-progress-bar { background: CanvasText }
}
