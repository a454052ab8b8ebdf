svg.bench { cursor: grab; outline: none }

.flawed { fill: #ff4b3e55; stroke: #ff6a5c; stroke-width: 5 }
.flawed-beam { fill: none; stroke: #ff4b3e; stroke-width: 6; stroke-dasharray: 14 10 }
.chosen { fill: none; stroke: #fff; stroke-width: 3; stroke-dasharray: 8 7 }
