h2, h3, p, ul, li { margin: 0 }
h2 { outline: none }

.rules { display: grid; gap: 0.55rem; padding: 0; list-style: none }
.rules li { display: flex; align-items: center; gap: 0.65rem }
.example { display: grid; flex: none; grid-template-columns: 1.9rem 1.1rem 1.9rem; place-items: center }

.legend { grid-area: legend; display: grid; gap: 0.6rem; align-self: end; font-size: 0.8rem; line-height: 1.25 }
.legend p { padding-top: 0.6rem; border-top: 1px solid #ffffff26; color: var(--faint-chalk) }

/* This is meant to scroll, so its text has room in any window. */
.help { display: grid; gap: 0.9rem; font-size: var(--chosen-size) }

/* Chalk needs a dark ground, whatever the theme. */
@media (forced-colors: active) {
  .example :global(svg) { forced-color-adjust: none; background: var(--slate) }
}
