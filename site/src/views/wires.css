.wire { fill: none; stroke: var(--wire); stroke-width: 1.7; stroke-linecap: round; stroke-linejoin: round }
.tether { stroke-dasharray: 1 5 }
.optional { fill: var(--paper) }
