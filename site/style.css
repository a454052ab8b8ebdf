@import "stet/look";

@palette { color: #ffc933; gray: cool }

:root {
  --font-heading: "Iowan Old Style", "Palatino Linotype", Palatino, Georgia, serif;
  --radius: 10px;
  --night: #121a27;
  --cream: #f7efdc;
  --faint: #aab4c4;
  --gold: #ffc933;
  --foresight: #7fe9ff;
  --well: #ffffff0d;
}

body, .game { background: var(--night); color: var(--cream) }
body { display: grid; align-content: center; min-height: 100dvh }

/* The light changes with the sun's heading, from 18 at dawn to 6 at dusk. */
.game { --felt: #23675a; --zenith: #3d86c4; --horizon: #a5d6e6 }
.sun-18 { --felt: #27505f; --zenith: #2c3d70; --horizon: #f0a58a }
.sun-17, .sun-16 { --felt: #245a60; --zenith: #3a62a0; --horizon: #f3cfa4 }
.sun-15, .sun-14 { --felt: #22625d; --zenith: #3d78b8; --horizon: #c4dfe0 }
.sun-10, .sun-9 { --felt: #33614f; --zenith: #447cb0; --horizon: #e6dcb0 }
.sun-8, .sun-7 { --felt: #4a5549; --zenith: #4a5f9a; --horizon: #f4b873 }
.sun-6 { --felt: #473c5c; --zenith: #2b2350; --horizon: #e8705a }

.game {
  --margin: 20px;
  --side: 360px;
  --field: clamp(280px, min(100dvh - 2 * var(--margin), 100vw - var(--side) - 4 * var(--margin)), 980px);
  display: grid;
  grid-template: "stage above" auto "stage below" minmax(min-content, 1fr) / var(--field) var(--side);
  gap: 12px 28px;
  justify-content: center;
  padding: var(--margin);
}

.stage { grid-area: stage; align-self: start; position: sticky; top: var(--margin) }
.above, .below { position: relative; display: flex; flex-direction: column; gap: 12px }
.above { grid-area: above }
.below { grid-area: below }

/* At the foot of the window, a toast would cover the controls. */
.toasts { --toasts-inset: 12px 12px auto auto }

.masthead { display: flex; align-items: center; gap: 2px }
.masthead h1 { flex: 1; margin: 0; font-size: 1.5rem; letter-spacing: 0 }

/* A window that isn't wide enough for two columns has the field between the panel's halves. */
@media (width < 700px), (aspect-ratio < 6 / 5) {
  body { align-content: start }

  .game {
    --margin: 10px;
    grid-template: "above" "stage" "below" / minmax(0, min(640px, max(100dvh - 20px, 340px)));
  }

  .stage { position: relative; top: 0 }
  .masthead h1 { font-size: 1.3rem }
}

@media (prefers-reduced-motion: reduce) {
  *, ::before, ::after { animation: none !important; transition: none !important }
}
