.part { display: grid; gap: 6px; padding-top: 10px; border-top: 1px solid var(--border) }
.part p { display: flex; justify-content: space-between; gap: 8px; font-size: 13.5px; font-weight: 600 }
.choices { display: flex; gap: 6px }
.segmented { display: flex; flex: auto; width: auto }
.segmented button { flex: auto }
label { display: flex; align-items: center; gap: 8px; color: var(--muted-foreground); font-size: 12px; font-weight: 400 }
input { flex: 1; min-width: 0; height: 26px; min-height: 0 }
.rule button span::first-letter { text-transform: uppercase }
.rule button[aria-pressed="true"] { background: var(--fate); color: var(--sheet) }
small { display: grid; color: var(--muted-foreground); font-size: 12px }
.arrow { font-family: var(--mono) }
