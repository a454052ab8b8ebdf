.plate { fill: #04101c38; stroke: #ffffff1a }
.ticks { stroke: #ffffff59; stroke-width: 1.5; stroke-linecap: round }
.number { fill: #ffffff8c; font-size: 9.5px }

.glass { fill: #a9dcf2; stroke: #eaf9ff; stroke-width: 1.4 }
.shine { stroke: #5b93b5; stroke-width: 1.2 }
.caps { stroke: #d9a441; stroke-width: 9 }
.hub { fill: #e8b957; stroke: #8a5f1c }
.letter { fill: #3c2708; font-size: 13px; font-weight: 800 }

.tag-number { font-size: 12px; font-weight: 800 }
.current .tag { fill: #f7efdc }
.current .tag-number { fill: #1d2733 }
.foreseen .tag { fill: var(--foresight) }
.foreseen .tag-number { fill: #08323f }
.charted .tag { fill: #8df29b }
.charted .tag-number { fill: #0c3a16 }

.chart-line { stroke: #8df29b; stroke-width: 3; stroke-dasharray: 5 4 }
.ghost-glass { stroke: var(--foresight); stroke-width: 6; opacity: 0.55 }

/* On a phone the field is drawn at half size, so the notch that matters is enlarged. */
@media (width < 600px) {
  .tag, .tag-number { scale: 1.45 }
}
