.panel { display: grid; grid-template-columns: minmax(0, 1fr); gap: 12px; overflow-wrap: anywhere }
header { display: flex; align-items: start; justify-content: space-between }
hgroup { display: block }
hgroup p { font-size: 11px; letter-spacing: 0.06em; text-transform: uppercase }
h2 { font-size: 18px }
.panel :global(:is(p, h2, h3)) { margin: 0 }
.panel :global(h3) { font-size: 13px }
