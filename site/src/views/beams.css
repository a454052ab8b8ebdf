.beam { --light: #ffedb8; fill: none; stroke-linecap: round; stroke-linejoin: round }
.beam.credited { --light: #ffc933 }

.haze { stroke: var(--light); stroke-width: 12; opacity: 0.13 }
.core { stroke: var(--light); stroke-width: 2.5; opacity: 0.8 }
.credited .haze { stroke-width: 17; opacity: 0.25 }
.credited .core { stroke-width: 5; opacity: 1 }

/* Motes show which way a beam runs. They fade, so that a field at rest isn't painted over and over. */
.motes { stroke: #fff; stroke-width: 2.5; stroke-dasharray: 7 41; opacity: 0; animation: flow 8s linear }
@keyframes flow { from, 80% { opacity: 1 } to { stroke-dashoffset: -480 } }

.rays { stroke: var(--light); stroke-width: 4; stroke-dasharray: 2.4 4.93; stroke-linecap: butt }
.lens { fill: var(--light) }
.lens-number { fill: #4a2c08; font-size: 14px; font-weight: 800 }

.halo { opacity: 0.75; transition: scale 0.35s }
.boiler { fill: #2a2530; stroke: #f1e6cf; stroke-width: 2; transition: fill 0.2s }
.tally { fill: #f1e6cf; font-size: 16px; font-weight: 800 }
.caption { fill: #f1e6cfcc; font-size: 12px; font-weight: 700; letter-spacing: 2px }
.hot .boiler { fill: #fff3bd }
.hot .tally { fill: #6b3a05 }

.sunburst { fill: none; stroke: #ffe58a; stroke-width: 26; stroke-dasharray: 5 16.99; animation: burst 0.7s ease-out, wheel 24s linear infinite }
@keyframes burst { from { scale: 0.3; opacity: 0 } 60% { scale: 1.5 } }
@keyframes wheel { to { rotate: 1turn } }
