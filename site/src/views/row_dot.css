.dot {
  position: relative;
  display: block;
  flex: 0 1 18px;
  width: 18px;
  min-width: 0;
  height: auto;
  min-height: 0;
  aspect-ratio: 1;
  padding: 0;
  border-radius: 50%;
  background: var(--wash);
  box-shadow: inset 0 0 0 1.2px color-mix(in srgb, var(--ink) 60%, transparent);
  cursor: pointer;
  transition: scale 120ms;
}

.dot:hover { scale: 1.25 }

.fate-sign {
  display: inline-grid;
  flex: none;
  place-items: center;
  width: 16px;
  aspect-ratio: 1;
  border-radius: 50%;
  background: var(--fate);
  color: var(--sheet);
}

.fate-sign.spared { background: var(--sheet); color: var(--fate); box-shadow: inset 0 0 0 1.2px }
.fate-sign :global(svg) { width: 10px; height: 10px; stroke-width: 3.5 }
.dot .fate-sign { position: absolute; inset: 0; width: auto }

/* The deletion spreads outward from the picked row, a step at a time. */
@media (prefers-reduced-motion: no-preference) {
  .dot .fate-sign { animation: arrive 260ms calc(var(--steps) * 160ms) backwards }
}

/* Animating `scale` would give each sign a layer, and hundreds of those freeze the page. */
@keyframes arrive {
  0% { inset: 20%; visibility: hidden }
  65% { inset: -20% }
}
