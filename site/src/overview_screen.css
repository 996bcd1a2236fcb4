.quantities {
  display: grid;
  grid-template-columns: repeat(auto-fill, minmax(min(100%, 20rem), 1fr));
  gap: 1rem;
}
.quantity { position: relative; --gap: .625rem; overflow-wrap: anywhere }
.quantity:hover { border-color: var(--ring) }
.quantity a { color: inherit; text-decoration: none }
.quantity a::after { content: ""; position: absolute; inset: 0 }
.figure { margin: 0 0 .25rem; font-size: 1.75rem; line-height: 1.2; color: var(--primary-text) }
.figure.muted { color: var(--muted-foreground) }

.tally { display: flex; gap: 2px; height: .375rem; margin-top: auto }
.tally span { border-radius: 2px; background: var(--status-color) }
.counts {
  display: grid;
  grid-template-columns: 1fr 1fr;
  align-content: start;
  gap: .125rem 1rem;
  min-height: 2.6rem;
  margin: 0;
  padding: 0;
  list-style: none;
  font-size: .8125rem;
  color: var(--muted-foreground);
}
.counts li::before {
  content: "";
  display: inline-block;
  width: .5rem;
  height: .5rem;
  margin-inline-end: .375rem;
  border-radius: 2px;
  background: var(--status-color, var(--border));
}
