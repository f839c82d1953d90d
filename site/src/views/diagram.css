#diagram {
  position: relative;
  height: 100%;
  overflow: clip;
  background: var(--paper);
  touch-action: none;
  user-select: none;
}

.paper {
  position: absolute;
  inset: 0;
  background-image: radial-gradient(color-mix(in srgb, var(--wire) 30%, transparent) 1px, transparent 1.2px);
  cursor: grab;
}

.paper:active { cursor: grabbing }

.drawing { position: absolute; left: 0; top: 0; transform-origin: 0 0 }
.drawing > svg { position: absolute; width: 1px; height: 1px; max-width: none; overflow: visible }
.loose { stroke: var(--primary); stroke-width: 2; stroke-dasharray: 6 5; pointer-events: none }

.blank, .hint { position: absolute; margin: 0; color: var(--muted-foreground); pointer-events: none }
.blank { inset: 0; display: grid; place-content: center; gap: 6px; padding: 20px; text-align: center }
.blank strong { color: var(--foreground); font-size: 20px }
.hint { inset: auto auto 10px 10px; max-width: calc(100% - 140px); padding: 2px 6px; background: var(--paper); font-size: 12.5px }
