.village { display: block; width: 100%; border-radius: var(--radius) }

.zenith { stop-color: var(--zenith) }
.horizon { stop-color: var(--horizon) }
.sun { fill: #fff3bd }
.hills { fill: var(--felt) }
.street { fill: #1b2a36 }
.wire { fill: none; stroke: #1b2a36; stroke-width: 0.8 }

.stone { fill: #f1e6cf }
.stripes, .roof { fill: #b9482f }
.door { fill: #4a3326 }

.wall { filter: brightness(0.62); transition: filter 0.4s }
.lit .wall { filter: none }
.lamp { fill: #27303f; transition: fill 0.4s }
.lit .lamp { fill: #ffe066; filter: drop-shadow(0 0 3px #ffc933) }

.legs, .spokes { fill: none; stroke: #f1e6cf; stroke-width: 1.2 }
.legs { stroke-width: 2.5 }
.wheel { animation: spin 9s linear infinite paused }
.lit .wheel { animation-play-state: running }
@keyframes spin { to { rotate: 1turn } }

/* The postcard gives way to the controls where room is short. */
@media (width < 860px) { .village { order: 1 } }
@media (width >= 860px) and (height < 690px) { .village { display: none } }
