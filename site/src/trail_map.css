.trail-map { max-width: 100%; overflow: visible }
.place rect { fill: var(--paper); stroke: var(--rule) }
.place text { fill: var(--muted-foreground); font-size: 10px; text-anchor: middle }
.visited rect { fill: #f3d9a0; stroke: #b98b3e }
.visited text { fill: var(--ink) }
.last rect { fill: #8a420c }
.last text { fill: #fff }
.trail { fill: none; stroke: var(--primary-text); stroke-width: 1.5 }
.arrowhead { fill: var(--primary-text) }
