.nameplate { display: flex; align-items: center; gap: 12px }
.nameplate h2 { margin: 0; font-size: 1.25rem }

.findings {
  height: 66px;
  overflow-y: auto;
  padding: 6px 12px;
  border-radius: var(--radius);
  background: var(--well);
  font-size: 0.87rem;
  line-height: 1.35;
}

.findings p, .findings li { margin: 0 }
.findings ul { margin: 0; padding-left: 1em; color: #ff9d92 }
