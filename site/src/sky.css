.high { stop-color: var(--sky-high) }
.low { stop-color: var(--sky-low) }
.stars { stroke: white; stroke-width: 2; stroke-linecap: round; opacity: var(--starlight) }
.sun { fill: var(--sun); translate: 0 var(--sun-height) }
.cloud { fill: color-mix(in srgb, white var(--daylight), var(--sky-low)); opacity: 0.85 }
.far-hills { fill: color-mix(in srgb, var(--lawn) 25%, color-mix(in srgb, var(--sky-high) 65%, var(--sky-low))) }
.near-hills { fill: color-mix(in srgb, var(--lawn) 75%, var(--sky-high)) }

stop, path, .sun { transition: stop-color 3s, fill 3s, opacity 3s, translate 3s }
