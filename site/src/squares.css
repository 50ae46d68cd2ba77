.left { color: var(--left-foot) }
.right { color: var(--right-foot) }
.both { color: var(--both-feet) }

.square { transition: color 0.5s, fill-opacity 0.5s, stroke-opacity 0.5s }
.cut_off { fill-opacity: 0.3; stroke-opacity: 0.3 }
.marked { color: #c9ccd4; fill-opacity: 0.75; stroke-opacity: 0.3 }

.tint { fill: color-mix(in srgb, currentColor 17%, transparent) }
.marked .tint { fill: #14151c99 }
.line { fill: currentColor; fill-rule: evenodd }
.print { fill: currentColor }

.letter {
  fill: none;
  stroke: currentColor;
  stroke-width: 28;
  stroke-linecap: round;
  stroke-linejoin: round;
}

.fresh { fill: var(--both-feet); opacity: 0; animation: shine 0.8s 4 }

@keyframes shine { 50% { opacity: 0.55 } }
