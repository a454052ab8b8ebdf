.shade { fill: #04101c59 }
.rubber { fill: #f0523c; stroke: #a82817 }
.gleam { fill: #ffffffa6 }

.beacon { fill: none; stroke: #fff; stroke-width: 1; opacity: 0; animation: beckon 2s ease-out infinite }
@keyframes beckon { from { opacity: 0.8 } 70%, to { scale: 2.4; opacity: 0 } }

.keeper { transition: translate 0.55s ease-in-out; stroke-linecap: round }
.boots { stroke: #2b1c12; stroke-width: 7 }
.sleeves { fill: none; stroke: #5b9be0; stroke-width: 9 }
.brim { fill: #ecd08a; stroke: #b99445 }
.crown { fill: #f7e3ab; stroke: #d6563c; stroke-width: 2 }

.band { stroke: #ffffff73; stroke-width: 3; stroke-linecap: round }
.anchor { fill: none; stroke: #ffffffb3; stroke-width: 2 }
.strength { fill: #fff; stroke: #10202c; stroke-width: 4; paint-order: stroke; font-size: 18px; font-weight: 800 }

.ripple { fill: none; stroke: #fff; stroke-width: 3; opacity: 0; animation: spread 0.45s ease-out }
@keyframes spread { from { scale: 0.2; opacity: 0.9 } }
