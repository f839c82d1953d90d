.tag { position: absolute; width: max-content; min-height: 0; padding: 0; border-radius: 99px; translate: -50% -50% }

.tag span {
  display: block;
  padding: 1px 9px;
  border: 1px solid var(--fate, var(--wire));
  border-radius: 99px;
  background: var(--sheet);
  font-size: 12.5px;
  line-height: 20px;
}

.tag .crossed { background: var(--fate); color: var(--sheet); font-weight: 600 }

.tag:hover { box-shadow: 0 0 0 4px color-mix(in srgb, var(--primary) 25%, transparent) }

.mark-button { position: absolute; width: 30px; height: 30px; min-height: 0; padding: 0; border-radius: 50%; translate: -50% -50% }
.mark-button:is(:hover, [aria-expanded="true"]) { background: color-mix(in srgb, var(--primary) 20%, transparent) }
