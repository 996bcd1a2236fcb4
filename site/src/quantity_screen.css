.recommended .figure:not(.muted) { color: var(--primary-text) }
.budget { --gap: .375rem 1.5rem; padding-block: .75rem; overflow-wrap: anywhere }
.budget h2 { font: inherit; color: var(--muted-foreground) }
.budget ul { margin: 0; padding: 0; list-style: none; --gap: .375rem 1.5rem }
.budget p { margin-block: 0 }

@media (width < 48rem) {
  .recommended { grid-column: 1 / -1 }
}
