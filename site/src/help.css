.reminder { margin: 0 0.2rem; color: var(--muted-foreground); line-height: 1.4 }
.reminder strong { color: var(--foreground) }

.rules { width: min(42rem, 96vw); max-width: none }
.stack { --gap: 0.7rem }
h2 { font-size: 1.35rem; outline: none }
h3 { font-size: 1.1rem }
