/* This leaves "Play with friends" or "Play alone" showing above it. */
.summary {
  --edge: clamp(0.75rem, 3vmin, 2rem);

  position: absolute;
  inset: 3.5rem 0.5rem 0.5rem;
  display: grid;
  grid-auto-rows: max-content;
  grid-template-columns: minmax(0, 1fr);
  gap: 0.5rem;
  height: fit-content;
  max-height: calc(100% - 4rem);
  margin: auto;
  padding: var(--edge) var(--edge) 0;
  overflow: auto;
  outline: none;
  box-shadow: 0 0 0 100vmax #10112488;
  font-size: clamp(1rem, 3.4vmin, var(--chosen-size));
  text-align: center;
  animation: pop 0.4s;
}

h2, p, dl, dd { margin: 0 }
h2 { font-size: 1.5em }
small { margin-block: 0.5rem }
dt, small { font-size: 0.8em; color: var(--faint-chalk) }
dl { display: grid; grid-template-columns: repeat(3, 1fr); gap: 0.5rem; align-items: end }
dl div { display: block }
dd { font: 700 1.3em var(--font-heading) }

/* The buttons stay in sight while the figures and a long map scroll behind them. */
footer { position: sticky; bottom: 0; z-index: 2; justify-content: center; gap: 0.4rem; margin-top: -0.5rem; padding: 0.5rem 0 var(--edge); background: var(--slate) }
footer button { padding-inline: clamp(0.55rem, 2.5vw, 1rem) }
button:not(.primary) { background: #ffffff24 }

.elsewhere { font-weight: 700; color: var(--notice) }
.total { font: 700 clamp(2.6em, 12vmin, 4em) / 1.1 var(--font-heading); color: var(--both-feet) }

.of-match h2 { font-size: clamp(1.1em, 5vmin, 1.8em); color: var(--both-feet); overflow-wrap: anywhere }

.standings, .standings :global(:is(div, table, thead, tr, th, td)) { background: none }
.standings :global(:is(th, td)) { height: auto; padding: 0.25rem 0.4rem }
.standings :global(:is(th, td):first-child) { width: 3.5rem }
.player { padding-left: 0.4rem; border-left: 0.4rem solid var(--paint); font-weight: 700; white-space: normal; overflow-wrap: anywhere }

/* Forced colors take away the shadow that sets it apart from the panels behind it. */
@media (forced-colors: active) {
  .summary { outline: 2px solid }
  .player { forced-color-adjust: none; color: CanvasText }
}
