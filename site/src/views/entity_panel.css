.fields { display: grid; grid-template-columns: minmax(0, 1fr) 118px auto; align-items: center; gap: 6px }
.fields h3, .clash { grid-column: 1 / -1 }
.clash { font-size: 12.5px }
.fields :is(input, select) { width: 100%; min-width: 0 }
.key { justify-self: center; color: var(--muted-foreground) }
