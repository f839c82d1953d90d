/* The heights here add up to box_height in rules/layout.stet. */
.box {
  position: absolute;
  border-radius: 10px;
  background: var(--sheet);
  outline: 1.5px solid color-mix(in srgb, var(--ink) 55%, transparent);
  box-shadow: 0 6px 16px -6px #0004;
  cursor: move;
}

/* Without this, a wire that's dropped on an outline or a round corner falls through to the paper. */
:is(.box, .handle)::before { content: ""; position: absolute; inset: -2px; z-index: -1 }

.box.linking { outline-style: dashed; box-shadow: none }
.box.selected { outline: 2.5px solid var(--primary) }
:is(.heading, .sign, .handle) :global(svg) { width: 13px; height: 13px; flex: none }

.heading {
  display: flex;
  align-items: center;
  justify-content: start;
  gap: 8px;
  width: 100%;
  height: 38px;
  padding: 0 12px;
  border-radius: 10px 10px 0 0;
  background: var(--wash);
  color: var(--ink);
  font-size: 15px;
  cursor: inherit;
}

.heading > *, .name { overflow: hidden; text-overflow: ellipsis; white-space: nowrap }
.heading > code { flex: 1; text-align: end }
code { padding: 0; border: 0; background: none; color: inherit; font-family: var(--mono); font-size: 12px }

ul { margin: 4px 0; padding: 0; list-style: none }

li {
  display: flex;
  align-items: center;
  gap: 6px;
  height: 24px;
  margin: 0 5px;
  padding: 0 7px;
  font: 13px/24px var(--mono);
}

li.tinted { border-radius: 5px; background: color-mix(in srgb, var(--wash) 70%, transparent); color: var(--ink) }
.sign { display: flex; flex: none; width: 13px; color: var(--ink) }
.name { flex: 1 }
.type { color: var(--muted-foreground); font-size: 11px; white-space: nowrap }

footer { display: flex; align-items: center; gap: 3px; height: 32px; padding: 0 10px; border-top: 1px solid var(--border) }

.handle {
  position: absolute;
  top: -11px;
  right: -11px;
  isolation: isolate;
  display: grid;
  place-items: center;
  width: 24px;
  height: 24px;
  border: 1.5px solid var(--ink);
  border-radius: 50%;
  background: var(--sheet);
  color: var(--ink);
  cursor: crosshair;
}

.handle:hover { background: var(--ink); color: var(--sheet) }
