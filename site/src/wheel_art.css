.rind { stroke: #3a2a1c99; stroke-width: 1.5 }
.speckles { stroke: #3a2a1c33; stroke-width: 4; stroke-linecap: round }
.wheel-icon { flex: none; width: var(--wheel-size, 2.25rem) }
