.stars { display: inline-flex; color: var(--muted-foreground) }
.stars :global(svg) { display: block; width: 0.7rem; height: auto }
.earned { color: var(--gold) }

/* The open tab asks for the theme's colors, and its stars take them too. */
@media (forced-colors: active) {
  .stars, .earned { color: inherit }
}
