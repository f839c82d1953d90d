.fields { display: grid; grid-template-columns: minmax(0, 1fr) 118px auto; align-items: center; gap: 6px }
.fields h3 { grid-column: 1 / -1 }
.fields :is(input, select) { width: 100%; min-width: 0 }
.key { justify-self: center; color: var(--muted-foreground) }
