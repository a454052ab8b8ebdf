.help { width: min(760px, 100vw - 24px); max-width: none; background: #1a2434; color: var(--cream) }
h2 { margin: 0; font: 700 1.5rem var(--font-heading); outline: none }

.leaves { display: flex; flex-wrap: wrap; gap: 12px 32px; margin-block: 14px }
ul { flex: 3 1 280px; display: grid; gap: 10px; margin: 0; padding: 0; list-style: none; color: var(--faint) }
li { margin: 0 }
b { color: var(--cream) }
.keys { flex: 2 1 240px; margin: 0; font-size: 0.87rem }

@media (hover: none) { .keys { display: none } }

/* It hangs from the frame, since the ground ends 95.7% of the way down the picture. */
.coach {
  position: absolute;
  top: 96%;
  left: 50%;
  translate: -50%;
  width: max-content;
  max-width: calc(100% + var(--margin));
  margin: 0;
  padding: 0.25em 1em;
  border-radius: 2em;
  background: var(--cream);
  color: #1d2733;
  font-size: clamp(0.8rem, var(--field) / 36, 1.05rem);
  line-height: 1.25;
  font-weight: 700;
  box-shadow: 0 3px 3px #0007;
  pointer-events: none;
}
