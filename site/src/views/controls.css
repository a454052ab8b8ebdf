.controls { display: grid; grid-template-columns: 1fr auto; gap: 10px 14px }

.sliders { display: grid; grid-template-columns: auto 1fr 3.2em; gap: 6px 10px; align-items: center }
.sliders label { color: var(--faint); font-weight: 400 }
.sliders input { width: 100%; min-width: 0; accent-color: var(--gold) }
.reading { text-align: right; font-variant-numeric: tabular-nums }

#shoot { height: auto; padding-inline: 18px; font-size: 1rem; font-weight: 700 }

.extras { grid-column: span 2; display: grid; grid-auto-flow: column; grid-auto-columns: 1fr; gap: 8px }
.extras [aria-pressed="true"] { background: #8df29b26; color: #8df29b }
