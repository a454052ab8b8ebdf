.plate { fill: #04101c38; stroke: #ffffff1a }
.ticks { stroke: #ffffff59; stroke-width: 1.5; stroke-linecap: round }
.number { fill: #ffffff8c; font-size: 9.5px }

.glass { fill: #a9dcf2; stroke: #eaf9ff; stroke-width: 1.4 }
.shine { stroke: #5b93b5; stroke-width: 1.2 }
.caps { stroke: #d9a441; stroke-width: 9 }
.hub { fill: #e8b957; stroke: #8a5f1c }
.letter { fill: #3c2708; font-size: 13px; font-weight: 800 }

.chart-line { stroke: #8df29b; stroke-width: 3; stroke-dasharray: 5 4 }
.ghost-glass { stroke: var(--foresight); stroke-width: 6; opacity: 0.55 }
