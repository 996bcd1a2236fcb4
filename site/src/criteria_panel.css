.criterion { --gap: .5rem }
dl { margin: 0; --column-width: 13rem; --gap: .75rem 1.5rem }
dt { font-weight: 500 }
dd { margin: .125rem 0 0; color: var(--muted-foreground) }
