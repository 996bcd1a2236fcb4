.recommended .figure:not(.muted) { color: var(--primary-text) }

@media (width < 48rem) {
  .recommended { grid-column: 1 / -1 }
}
