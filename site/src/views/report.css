.tallies { display: flex; gap: 6px; margin: 0 }

.tallies > div {
  display: flex;
  flex: auto;
  flex-direction: column-reverse;
  justify-content: start;
  padding: 7px 9px;
  border-radius: 8px;
  background: color-mix(in srgb, var(--fate) 9%, var(--sheet));
}

.tallies .zero { --fate: var(--muted-foreground) }
dt { margin: 0; color: var(--fate); font-size: 12px; font-weight: 400; overflow-wrap: normal }
dd { margin: 0; color: var(--fate); font-size: 24px; font-weight: 700; line-height: 1.1 }

.refusal { padding-left: 10px; border-left: 3px solid var(--fate) }
.refusal strong { color: var(--fate) }

.chain { margin-inline: -8px; border: 0; background: none }
.reached { margin-left: 3px; flex: 1; min-width: 0; overflow: hidden; text-overflow: ellipsis; white-space: nowrap }
small { max-width: 60%; overflow: hidden; color: var(--fate); text-overflow: ellipsis; white-space: nowrap }
