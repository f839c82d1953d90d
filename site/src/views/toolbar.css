header { display: flex; align-items: center; gap: 4px; padding: 7px 14px; border-bottom: 1px solid var(--border) }
h1 { display: flex; flex: 1; align-items: center; gap: 10px; margin: 0; font-size: 16px; white-space: nowrap }

@media (max-width: 480px) {
  h1 > span { position: absolute; clip-path: inset(50%) }
}
