.sample {
  flex: 1 0 auto;
  min-width: fit-content;
  max-width: 26rem;
  overflow: clip;
  border: 1px solid var(--border);
  border-radius: 8px;
  background: var(--sheet);
}

h3 {
  display: flex;
  justify-content: space-between;
  gap: 1em;
  margin: 0;
  padding: 5px 10px;
  background: var(--wash);
  color: var(--ink);
  font: bold 13px/18px var(--mono);
}

h3 small { color: inherit; font: 12px/18px var(--font-sans) }

.sample > :global(div) { border: 0; border-radius: 0 }
.sample :global(:is(th, td)) { height: 24px; padding: 0 4px 0 8px; font-size: 13px }
.sample :global(:is(th, td):first-child) { width: 26px; padding-right: 0 }
.sample :global(th) { font: 11.5px var(--mono) }
.sample :global(tr[class*="fate-"]) { --row-background: color-mix(in srgb, var(--fate) 11%, var(--sheet)) }
.sample :global(tr.gone) .value { color: var(--fate); text-decoration: line-through }

.cell { margin: 0 -4px 0 -8px; padding: 0 4px 0 8px; line-height: 23px; cursor: pointer }
.reference { padding: 1px 6px; border-radius: 5px; background: var(--wash); color: var(--ink) }
.reference.hit { background: var(--fate); color: var(--sheet) }
.cleared { text-decoration: line-through }
.becomes { color: var(--fate); font-weight: 600 }
