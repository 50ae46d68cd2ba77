path, circle { fill: none; stroke-linecap: round; stroke-linejoin: round; vector-effect: non-scaling-stroke }

.arc { stroke: #ffffff70; stroke-width: 2.5; stroke-dasharray: 0.1 9 }
.skid { stroke: #ffffffb0; stroke-width: 2.5 }
.bounce { fill: white; stroke: #14151c; stroke-width: 2; paint-order: stroke }

/* The white stands out on the sidewalk, and its dark edge on chalk of any color. */
.ring { stroke: white; stroke-width: 2.5 }
.ring-edge { fill: #14151c80; stroke: #14151c; stroke-width: 6 }

.route { color: #ff9a4d }
.hop { stroke: currentColor; stroke-opacity: 0.6; stroke-width: 5 }
.leap { stroke: currentColor; stroke-width: 3.5 }
.leap-edge { stroke: var(--slate); stroke-width: 6.5 }
.landing { fill: currentColor; stroke: var(--slate); stroke-width: 2 }
.goal { fill: #ffffff1f }
.goal.hopeless { fill: #ff4d3d55 }

text { font: 700 15px var(--font-heading); fill: var(--tone, var(--alarm)); stroke: var(--slate); stroke-width: 5; stroke-linejoin: round; paint-order: stroke; text-anchor: middle }
.callout { font-size: 24px; opacity: 0; animation: float-up 1.6s ease-out }

@keyframes float-up {
  0%, 70% { opacity: 1 }
  to { translate: 0 -44px }
}
