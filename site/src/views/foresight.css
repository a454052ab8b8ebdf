polyline, circle { fill: none; stroke-linecap: round; stroke-linejoin: round }

.trail { stroke: #fff; stroke-width: 4; stroke-dasharray: 0 11 }
.stop { fill: #ff6a5280; stroke: #ffffffcc }

.ghost-beam { stroke: var(--foresight); stroke-width: 2; stroke-dasharray: 7 8; opacity: 0.6 }
.ghost-beam.on-target { stroke-width: 4.5; opacity: 1 }
