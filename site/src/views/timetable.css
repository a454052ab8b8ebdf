nav { display: grid; grid-auto-flow: column; grid-auto-columns: minmax(0, 1fr); gap: 4px }

button {
  display: grid;
  gap: 2px;
  justify-items: center;
  padding: 6px 0 5px;
  border-radius: 8px;
  background: var(--well);
  font-weight: 700;
  line-height: 1.1;
}

button:hover { background: #ffffff1f }
button[aria-current="true"] { background: #ffc9331f; box-shadow: inset 0 0 0 1.5px var(--gold) }
button .stars { font-size: 10px }

.stars { color: #ffffff30; line-height: 1; white-space: nowrap }
.earned { color: var(--gold) }
