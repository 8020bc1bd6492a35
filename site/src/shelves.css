.plank { fill: #c08d54; stroke: #6d4726; stroke-width: 1.5 }
.bracket { fill: #6d4726 }
.shelf-name { fill: #35200b; font-size: 13px; font-weight: 700 }

.chalkable { outline: none; cursor: pointer }
.reach { fill: #0000 }
.chalkable:hover .reach { fill: #fff2 }
.chalkable:focus-visible .reach { stroke: #ffce73; stroke-width: 3 }
.slate { fill: #1e2426; stroke: #c08d54; stroke-width: 2 }
.slate:only-child { opacity: 0.7; stroke-dasharray: 4 3 }
.mark { fill: none; stroke: #fff; stroke-width: 2.6; stroke-linejoin: round }
.mark-triangle { stroke: #9bd6ff }
.mark-star { stroke: #ffe07a }

@media (width < 46rem) {
  :global(.long) .shelf-name { translate: -6px 28px; fill: #f7ead2; font-size: 28px }
  :global(.long) .slate, :global(.long) .mark { scale: 1.35 }
}
