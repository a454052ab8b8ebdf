.field {
  display: block;
  width: 100%;
  border-radius: 3.3%;
  box-shadow: 0 20px 60px #0009;
  scroll-margin-block: 4px;
  cursor: crosshair;
  touch-action: none;
  user-select: none;
}

.field :global(text) { text-anchor: middle; dominant-baseline: central }
