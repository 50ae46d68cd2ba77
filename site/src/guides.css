path, circle { fill: none; stroke-linecap: round; stroke-linejoin: round; vector-effect: non-scaling-stroke }

.arc { stroke: #ffffff70; stroke-width: 2.5; stroke-dasharray: 0.1 9 }
.skid { stroke: #ffffffb0; stroke-width: 2.5 }
.bounce { fill: white }
.ring { fill: #ffffff55; stroke: white; stroke-width: 3 }
