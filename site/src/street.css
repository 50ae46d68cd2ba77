.paint-0 { --paint: #ffd9a0 }
.paint-1 { --paint: #f9b4c4 }
.paint-2 { --paint: #c3c9f7 }
.paint-3 { --paint: #fff6e3 }

/* Each shape sets its color by day, which the dusk then dims. */
path {
  --lit: color-mix(in srgb, var(--color) var(--daylight), var(--dusk));

  fill: var(--lit);
  transition: fill 3s, stroke 3s;
}

.stems, .petals, .pollen, .fence { fill: none; stroke: var(--lit); stroke-linecap: round }
.stems { --color: #3f8c4a; stroke-width: 11 }
.petals { --color: var(--paint); stroke-width: 54 }
.pollen { --color: #f2a02e; stroke-width: 18 }
.fence { --color: white; stroke-width: 220; stroke-dasharray: 55 35; stroke-linecap: butt }
.leaves { --color: #429655 }
.needles { --color: #2f7a5a }
.wood { --color: #85583c }
.wall { --color: var(--paint) }
.roof { --color: #b8584a }
.iron { --color: #34404a }
.glass { fill: var(--glass) }
.window { --color: white; stroke: var(--lit); stroke-width: 30 }
.shadow { fill: #0000001c }
.sunlit { fill: #ffffff14 }
.glow { fill: #ffe28a40; opacity: var(--starlight); transition: opacity 3s }
