.columns { --column-width: 22rem; --gap: 2rem 3rem }

.facts, .parts {
  display: flex;
  flex-wrap: wrap;
  gap: .75rem 2.5rem;
  padding-block: .875rem;
  overflow-wrap: anywhere;
}
.facts dt, .parts dt { font-size: .8125rem; color: var(--muted-foreground) }
.facts dd, .parts dd { margin: 0 }

.refusal { align-self: start }
.verdict { display: grid; gap: .375rem; padding-top: .875rem; border-top: 1px solid var(--border) }
.worst { font-weight: 500 }
.opinion {
  display: grid;
  grid-template-columns: auto 1fr;
  gap: .5rem;
  align-items: start;
  overflow-wrap: anywhere;
}
.opinion :global(.grade) { height: 1lh }
.opinion small { display: block }
.set-aside :global(.grade) { opacity: .35 }

@media (width < 48rem) {
  .standing > div { grid-column: 1 / -1 }
}
