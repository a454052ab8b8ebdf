.tag-number { font-size: 12px; font-weight: 800 }
.current .tag { fill: #f7efdc }
.current .tag-number { fill: #1d2733 }
.foreseen .tag { fill: var(--foresight) }
.foreseen .tag-number { fill: #08323f }
.charted .tag { fill: #8df29b }
.charted .tag-number { fill: #0c3a16 }

/* On a phone the field is drawn at half size, so the notch that matters is enlarged. */
@media (width < 600px) {
  .tag, .tag-number { scale: 1.45 }
}
