.journey { display: grid; gap: 0.3rem; margin: 0.5rem 0 }

svg { width: 100%; border-radius: 0.5rem; background: #ffffff0d }
path { opacity: 0.42 }
.left { fill: var(--left-foot) }
.right { fill: var(--right-foot) }
.both { fill: var(--both-feet) }
polyline { fill: none; stroke: white; stroke-width: 80; stroke-linecap: round; stroke-linejoin: round }
.missed { fill: none; stroke: var(--alarm); stroke-width: 18 }
.trail polyline { stroke: var(--paint) }
.trail circle { fill: var(--paint); stroke: var(--slate); stroke-width: 30 }

/* Chalk needs a dark ground, whatever the theme. */
@media (forced-colors: active) {
  svg { forced-color-adjust: none; background: var(--slate) }
}
