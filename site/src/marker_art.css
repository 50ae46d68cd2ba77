.shadow { fill: #00000050 }
.stitches { fill: none; stroke: #fffbe8; stroke-width: 3.5; stroke-dasharray: 8 7 }
.vein { fill: none; stroke: #c4b59f; stroke-width: 5; stroke-linecap: round }
.crimp { fill: #ffd9d2; stroke: #ffb0a4; stroke-dasharray: 8 5.16 }
