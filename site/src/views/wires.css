.wire {
  pointer-events: none;
  fill: none;
  stroke: var(--fate, var(--wire));
  stroke-width: 1.7;
  stroke-linecap: round;
  stroke-linejoin: round;
}

.halo { stroke: var(--primary); stroke-width: 16; stroke-linecap: butt; opacity: 0; pointer-events: stroke; cursor: pointer }
.halo:hover { opacity: 0.1 }
.halo.selected { opacity: 0.22 }
.tether { stroke-dasharray: 1 5 }
.optional { fill: var(--paper) }

/* Beads run the way that the deletion goes, and stop after a few seconds. */
.pulse { stroke-width: 6; stroke-dasharray: 0 24; stroke-opacity: 0 }

@media (prefers-reduced-motion: no-preference) {
  .pulse { animation: run 600ms linear 7 }
  .pulse.backward { animation-direction: reverse }
}

@keyframes run {
  from { stroke-opacity: 1; stroke-dashoffset: 24 }
  to { stroke-opacity: 1; stroke-dashoffset: 0 }
}

.mark-icon { flex: none; width: 36px; height: 20px; fill: none; stroke: currentColor; stroke-width: 1.5 }
