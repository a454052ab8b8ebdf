.nameplate { display: flex; align-items: center; gap: 12px }
.nameplate h2 { margin: 0; font-size: 1.25rem }

.findings {
  height: 66px;
  overflow-y: auto;
  padding: 6px 12px;
  border-radius: var(--radius);
  background: var(--well);
  font-size: 0.87rem;
  line-height: 1.35;
}

.findings p, .findings li { margin: 0 }
/* A lost par shares the first line, which leaves room for the advice. */
.findings p:not(.advice) { display: inline }
.advice { color: var(--faint) }
.findings ul { margin: 0; padding-left: 1em; color: #ff9d92 }

.nameplate label { flex: 1; min-width: 0 }
.nameplate input { width: 100%; min-width: 0; font-weight: 700 }
/* A name's refusal is no taller than its box, so that nothing below it moves. */
.nameplate div { font-size: 0.75rem; line-height: 1.2 }
.nameplate div:not(:empty) { width: 8.5em }
.nameplate div:empty { margin-left: -12px }

.pair, .additions { display: grid; grid-auto-flow: column; grid-auto-columns: minmax(0, 1fr); gap: 8px }
.additions button { gap: 2px; padding-inline: 4px }

/* Every piece has two rows, so that choosing one doesn't move the controls below. */
.settings { display: grid; grid-template: auto minmax(64px, auto) / minmax(0, 1.5fr) repeat(2, minmax(0, 1fr)); gap: 6px 8px; align-items: end }
.settings input:not([type="checkbox"]), select { width: 100%; min-width: 0 }
label { gap: 2px; color: var(--faint); font-weight: 400 }
.tick { gap: 8px; align-items: center; min-height: 36px; color: var(--cream) }
.remove { grid-area: 2 / 3; padding-inline: 4px }

.sun { display: flex; align-items: center; gap: 12px }
