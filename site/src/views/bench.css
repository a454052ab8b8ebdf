.flawed { fill: #ff4b3e55; stroke: #ff6a5c; stroke-width: 5 }
.flawed-beam { fill: none; stroke: #ff4b3e; stroke-width: 6; stroke-dasharray: 14 10 }
