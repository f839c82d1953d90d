.wire {
  fill: none;
  stroke: var(--fate, var(--wire));
  stroke-width: 1.7;
  stroke-linecap: round;
  stroke-linejoin: round;
}

.tether { stroke-dasharray: 1 5 }
.optional { fill: var(--paper) }

/* Beads run the way that the deletion goes, and stop after a few seconds. */
.pulse { stroke-width: 6; stroke-dasharray: 0 24; opacity: 0 }

@media (prefers-reduced-motion: no-preference) {
  .pulse { animation: run 600ms linear 7 }
  .pulse.backward { animation-direction: reverse }
}

@keyframes run {
  from { opacity: 1; stroke-dashoffset: 24 }
  to { opacity: 1; stroke-dashoffset: 0 }
}

.tag { position: absolute; width: max-content; min-height: 0; padding: 0; border-radius: 99px; translate: -50% -50% }

.tag span {
  display: block;
  padding: 1px 9px;
  border: 1px solid var(--fate, var(--wire));
  border-radius: 99px;
  background: var(--sheet);
  font-size: 12.5px;
  line-height: 20px;
}

.tag .crossed { background: var(--fate); color: var(--sheet); font-weight: 600 }

.mark-icon { flex: none; width: 36px; height: 20px; fill: none; stroke: currentColor; stroke-width: 1.5 }
