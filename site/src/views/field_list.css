.fields { display: grid; grid-template-columns: minmax(0, 1fr) 118px auto; align-items: center; gap: 6px }
.fields > :global(h3), .marks, .lapsed, .clash { grid-column: 1 / -1 }
.marks label, .lapsed, .clash { font-size: 12.5px }
.fields > :global(:is(input, select)) { width: 100%; min-width: 0 }
.marks { display: flex; gap: 16px; margin: -2px 0 4px 2px }
.marks label { color: var(--muted-foreground); font-weight: 400 }
#add-field { scroll-margin-bottom: 14px }
