h1 { grid-area: title; display: grid; gap: 0.2rem; align-content: center; margin: 0; font-size: 1rem; letter-spacing: 0.1em; text-align: center; white-space: nowrap }

path { fill: none; stroke: var(--both-feet); stroke-width: 4; stroke-linecap: round; stroke-linejoin: round }
path:nth-child(3n + 1) { stroke: var(--left-foot) }
path:nth-child(3n) { stroke: var(--right-foot) }
