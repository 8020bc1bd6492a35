.glides { transition: translate var(--beat), scale var(--beat), rotate var(--beat); transition-timing-function: linear }

.cart { pointer-events: none }
.body { fill: #35a79c; stroke: #17615b; stroke-width: 2 }
.screen { fill: #10302f }
.eyes { fill: none; stroke: #c9fff0; stroke-width: 4; stroke-linecap: round; stroke-linejoin: round }
.mast { fill: #c6d0d4; translate: 0 -24px }
.boom, .finger { fill: none; stroke: #c6d0d4; stroke-width: 6; stroke-linecap: round }
.joint { fill: #35a79c; stroke: #17615b; stroke-width: 2 }
.beam { fill: #c9fff0; opacity: 0.1 }
.finger { stroke-width: 4; transform-origin: 0 -94px; transition: rotate var(--beat) }
.closed .left { rotate: -9deg }
.closed .right { rotate: 9deg }
.tire { fill: #d8d2c6; stroke: #24201e; stroke-width: 5 }
.spokes { stroke: #24201e; stroke-width: 2 }

.cab { fill: #c2452f; stroke: #7e2a1c; stroke-width: 2; stroke-linejoin: round }
.window { fill: #d8eef4 }
.box { fill: #fff6df; stroke: #7e2a1c; stroke-width: 2 }
.van text { fill: #a23823; font-weight: 700; text-anchor: middle }
.load { font-family: var(--font-heading); font-size: 32px }
.lettering { font-size: 11.5px; letter-spacing: 1.5px }
