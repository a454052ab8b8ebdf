.village { flex: 1 1 0; width: 100%; height: 0; min-height: 112px; border-radius: var(--radius) }

@media (width < 700px), (aspect-ratio < 6 / 5) {
  .village { order: 3; flex: none; height: auto; aspect-ratio: 36 / 13 }
}

.zenith { stop-color: var(--zenith) }
.horizon { stop-color: var(--horizon) }
.clouds { stroke: #fff; stroke-width: 14; stroke-linecap: round; opacity: 0.2 }
.sun { fill: #fff3bd }
.hills { fill: var(--felt) }
.street { fill: #1b2a36 }
.wire { fill: none; stroke: #1b2a36; stroke-width: 0.8 }

.stone { fill: #f1e6cf }
.stripes, .roof { fill: #b9482f }
.door { fill: #4a3326 }

.wall { filter: brightness(0.62); transition: filter 0.4s }
.lit .wall { filter: none }
.lamp { fill: #27303f; transition: fill 0.4s }
.lit .lamp { fill: #ffe066; filter: drop-shadow(0 0 3px #ffc933) }

.legs, .spokes { fill: none; stroke: #f1e6cf; stroke-width: 1.2 }
.legs { stroke-width: 2.5 }
.wheel { animation: spin 9s linear infinite paused }
.lit .wheel { animation-play-state: running }
@keyframes spin { to { rotate: 1turn } }
