.key { justify-self: center; color: var(--muted-foreground) }
