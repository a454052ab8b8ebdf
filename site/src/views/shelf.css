.door, .actions { display: flex; flex-wrap: wrap; gap: 8px }
.door { order: 2 }
.actions:empty:not(.building) { display: none }
/* The link's row stays when a par goes, so that the press which costs it doesn't move the page. */
.actions { min-height: 2rem }
@media (pointer: coarse) { .actions { min-height: 2.75rem } }
.door button, .actions button { flex: auto }
.door button { background: var(--well) }
.sent { scroll-margin-block: 8px }
.sent p { margin: 0 }
.address { max-height: 4.2em; overflow-y: auto; padding: 4px 8px; border-radius: 8px; background: var(--well); font: 0.75rem/1.4 monospace; word-break: break-all; user-select: all }
.unsaved-field { margin: 0; color: var(--gold) }

.shelf { width: min(440px, 100vw - 24px); background: #1a2434; color: var(--cream) }
h2 { display: flex; justify-content: space-between; align-items: baseline; margin: 0; font: 700 1.5rem var(--font-heading); outline: none }
small, p { color: var(--faint); font: 400 0.87rem var(--font-sans) }

ul { display: grid; gap: 6px; margin: 14px 0; padding: 0; list-style: none; outline: none }
li { display: flex; align-items: center; gap: 6px; margin: 0 }
.open { flex: 1; display: flex; justify-content: space-between; align-items: baseline; gap: 12px; padding: 10px 12px; border-radius: 8px; background: var(--well) }
.open:hover { background: #ffffff1f }
.name { font-weight: 700; text-align: left; white-space: normal; overflow-wrap: anywhere }
.standing { flex: none }
