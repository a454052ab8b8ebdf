@import "stet/look";

@palette { color: #ffc933; gray: cool }

:root {
  --font-heading: "Iowan Old Style", "Palatino Linotype", Palatino, Georgia, serif;
  --radius: 10px;
  --night: #121a27;
  --cream: #f7efdc;
  --faint: #aab4c4;
  --gold: #ffc933;
  --foresight: #7fe9ff;
  --well: #ffffff0d;
}

body, .game { background: var(--night); color: var(--cream) }

/* The light changes with the sun's heading, from 18 at dawn to 6 at dusk. */
.game { --felt: #23675a }
.sun-18 { --felt: #27505f }
.sun-17 { --felt: #245a60 }
.sun-15, .sun-14 { --felt: #22625d }
.sun-9 { --felt: #33614f }
.sun-8 { --felt: #4a5549 }
.sun-6 { --felt: #473c5c }

.game {
  --margin: 20px;
  --side: 350px;
  display: grid;
  grid-template-columns: min(100dvh - 2 * var(--margin), 100vw - var(--side) - 4 * var(--margin)) var(--side);
  gap: 0 28px;
  place-content: center;
  min-height: 100dvh;
  padding: var(--margin);
}

.stage { position: relative; grid-area: 1 / 1 / span 2 }

@media (prefers-reduced-motion: reduce) {
  *, ::before, ::after { animation: none !important; transition: none !important }
}
