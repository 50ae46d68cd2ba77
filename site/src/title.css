h1 { grid-area: title; display: grid; gap: 0.2rem; align-content: center; margin: 0; font-size: 1rem; letter-spacing: 0.1em; text-align: center; white-space: nowrap }

path { fill: none; stroke: var(--both-feet); stroke-width: 4; stroke-linecap: round; stroke-linejoin: round }
path:nth-child(3n + 1) { stroke: var(--left-foot) }
path:nth-child(3n) { stroke: var(--right-foot) }

@media (width < 980px) or (height < 560px) or (orientation: portrait) {
  h1 { gap: 0; justify-self: start; padding: 0.2rem 0.8rem; font-size: 0.66rem }
  svg { width: 7rem }
  h1.aside { position: absolute; width: 1px; height: 1px; padding: 0; overflow: hidden; clip-path: inset(50%) }
}
