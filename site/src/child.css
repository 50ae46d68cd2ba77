path { stroke-linecap: round; stroke-linejoin: round }

.child { transition: opacity 0.2s }
.shadow { fill: #00000048 }
.limb { fill: none; stroke: #c98a5e; stroke-width: 24 }
.sock, .shirt { fill: var(--cream) }
.sleeve { stroke: var(--cream); stroke-width: 34 }
.left .shoe { fill: #ff5fa2 }
.right .shoe { fill: #27b4f0 }
.dress { fill: var(--paint) }
.straps { stroke: var(--paint); stroke-width: 13 }
.hair { fill: #2e1b14 }
.parting { stroke: #5a3a2a; stroke-width: 4 }
.bobble { fill: var(--both-feet) }
.bubble { fill: var(--cream) }
.question { fill: none; stroke: #e5393b; stroke-width: 17 }
