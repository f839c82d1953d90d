.app { display: flex; flex-direction: column; height: 100dvh }
main { flex: 1; min-height: 0 }
.workspace { display: grid; grid-template: minmax(0, 1fr) / minmax(0, 1fr) 350px; height: 100% }

/* The notice of a failed save is at the foot of the window, and would cover a toast there. */
.raised { --toasts-inset: auto 16px 84px auto }

/* A small window has no room for panes, so its parts go one below another. Only their styles
   change, since drawing them afresh would lose the focus and whatever is open in them. */
@media (max-width: 760px), (max-height: 520px) {
  .app, .halves, .halves > :global(*) { display: block; height: auto; max-height: none; overflow: visible }
  .halves > :global([role="separator"]) { display: none }
  .workspace { grid-template: max(42dvh, 260px) auto / minmax(0, 1fr); height: auto }
  .workspace > :global(aside) { border: solid var(--border); border-width: 1px 0 }
}
