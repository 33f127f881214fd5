/* The fill tells an earned star from an unearned one, since a contrast theme gives both one color. */
.stars { display: inline-flex; gap: 0.1em; color: var(--muted-foreground) }
.stars span { display: flex }
.stars :global(svg) { width: 1em; height: 1em; fill: none }
.earned { color: var(--gold) }
.earned :global(svg) { fill: currentColor }
