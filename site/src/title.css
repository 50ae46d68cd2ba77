h1 { grid-area: title; display: grid; gap: 0.2rem; margin: 0; font-size: 1rem; letter-spacing: 0.1em; text-align: center; white-space: nowrap }

path { fill: none; stroke: var(--both-feet); stroke-width: 4; stroke-linecap: round; stroke-linejoin: round }
path:nth-child(3n + 1) { stroke: var(--left-foot) }
path:nth-child(3n) { stroke: var(--right-foot) }

@media (width < 980px) or (height < 560px) or (orientation: portrait) {
  h1 { display: flex; align-items: center; gap: 0.4rem; justify-self: start; padding: 0 0.7rem; font-size: 0.72rem; letter-spacing: 0 }
  svg { width: 6.4rem }
}
