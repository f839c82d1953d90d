.app { display: flex; flex-direction: column; height: 100dvh }
main { flex: 1; min-height: 0 }
.workspace { display: grid; grid-template: minmax(0, 1fr) / minmax(0, 1fr) 350px; height: 100% }

.narrow-window { display: block; height: auto }
.narrow-window .workspace { grid-template: max(42dvh, 260px) auto / minmax(0, 1fr); height: auto }
.narrow-window :global(aside) { border: solid var(--border); border-width: 1px 0 }
