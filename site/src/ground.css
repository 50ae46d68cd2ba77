.lawn { fill: var(--lawn) }
.stripe { fill: #ffffff12 }
.curb { fill: color-mix(in srgb, var(--sidewalk) 55%, white) }
.sidewalk { fill: var(--sidewalk) }
.joint { fill: #00000026 }
.specks { stroke: color-mix(in srgb, var(--sidewalk) 88%, black); stroke-width: 0.8; opacity: 0.6 }

rect, path { transition: fill 3s }
