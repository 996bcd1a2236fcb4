.answer { display: grid; gap: .5rem }
.choices { display: grid; grid-template-columns: repeat(3, 1fr); gap: .5rem }

.choice {
  position: relative;
  display: flex;
  flex-direction: column;
  align-items: start;
  gap: .125rem;
  width: auto;
  padding: .5rem .625rem;
  border: 1px solid var(--border);
  border-radius: var(--radius);
  font-weight: 500;
  cursor: pointer;
  overflow-wrap: anywhere;
}
.choice small { font-weight: 400; line-height: 1.35; color: var(--muted-foreground) }
.choice:hover { border-color: var(--edge) }
.choice:has(:checked) {
  border-color: var(--edge);
  box-shadow: inset 0 0 0 1px var(--edge);
  background: var(--tint);
}
.choice:has(:focus-visible) { outline: 2px solid var(--ring); outline-offset: 2px }

.green { --edge: var(--success-mark); --tint: var(--success-soft) }
.amber { --edge: var(--warning-mark); --tint: var(--warning-soft) }
.red { --edge: var(--destructive); --tint: var(--destructive-soft) }

@media (width < 30rem) {
  .choices { grid-template-columns: 1fr }
}
