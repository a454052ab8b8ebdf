.briefing h2 { display: flex; justify-content: space-between; align-items: baseline; margin: 0; font-size: 1.25rem }
.briefing small { color: var(--gold); font: 600 0.9rem var(--font-sans) }
.briefing .name { min-width: 0; overflow-wrap: anywhere }
.briefing p { margin: 2px 0 0; color: var(--faint); line-height: 1.4 }

.score { display: grid; grid-template-columns: 1.5fr 1fr 1fr; margin: 0 }
.score dt { color: var(--faint); font-size: 0.8rem }
.score dd { margin: 0; font-size: 1.35rem; font-weight: 700; line-height: 1.2; font-variant-numeric: tabular-nums }
.score .beams { color: var(--gold) }

.routes { display: grid; grid-template-columns: 1fr 1fr; gap: 4px 10px; margin: 0; padding: 0; list-style: none }
.routes li { display: flex; gap: 6px; margin: 0; color: var(--faint); font-size: 0.85rem; line-height: 20px }
.routes li:only-child { grid-column: span 2 }
.routes b { flex: none; width: 20px; height: 20px; border-radius: 50%; background: #ffffff1f; text-align: center }
.routes .home { color: var(--gold) }
.routes .home b { background: var(--gold); color: #4a2c08 }

.commentary {
  display: grid;
  grid-template-columns: auto 1fr;
  gap: 3px 12px;
  align-content: center;
  min-height: 76px;
  margin: 0;
  padding: 6px 12px;
  border-radius: var(--radius);
  background: var(--well);
  font-size: 0.87rem;
  line-height: 1.35;
}

.commentary dt { color: var(--faint); font-size: inherit }
.commentary dd { margin: 0 }
.this-aim { color: var(--foresight) }

.loss, .gain { color: var(--gold) }
.refusal { color: #ff9d92 }
.unsaved { margin: 0; color: var(--gold); font-size: 0.87rem }

/* On a phone these go below the controls or the result, which have to share the window with the field. */
@media (width < 700px) {
  .commentary { order: 1 }
  .routes { order: 2 }
}
