.app { display: flex; flex-direction: column; height: 100dvh }
main { flex: 1; min-height: 0 }
.workspace { display: grid; grid-template: minmax(0, 1fr) / minmax(0, 1fr) 350px; height: 100% }
