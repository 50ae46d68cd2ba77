.players { grid-area: score; display: grid; gap: 0.2rem; align-self: start; margin: 0; padding: 0.4rem; list-style: none }

li {
  --miss-size: 1rem;

  display: grid;
  grid-template-columns: 1fr auto auto;
  gap: 0 0.45rem;
  align-items: center;
  margin: 0;
  padding: 0.15rem 0.45rem;
  border-left: 0.4rem solid var(--paint);
  border-radius: 0.5rem;
  line-height: 1.25;
}

li[aria-current="true"] { background: var(--cream); color: var(--slate) }
li :global(svg) { width: 80%; height: 80% }

.name { grid-column: 1 / -1; font-size: 0.9rem; overflow-wrap: anywhere }
.score { font-family: var(--font-heading); white-space: nowrap }
.strikes { display: flex; gap: 0.1rem }
.tosses-left { min-width: 2.8em; font-size: 0.8rem; text-align: end; white-space: nowrap }

/* A player's own color stays, and all else is in the theme's. */
@media (forced-colors: active) {
  li { forced-color-adjust: none; color: CanvasText }
  li[aria-current="true"] { background: CanvasText; color: Canvas }
  li[aria-current="true"] :global(.miss.used) { background: Canvas; color: CanvasText }
}
