.parts { display: grid; gap: .75rem }
.part {
  display: grid;
  grid-template-columns: minmax(0, 3fr) minmax(0, 2fr) minmax(0, 3fr) auto;
  gap: .5rem;
  flex: 1;
  padding-block: .25rem;
  min-width: 0;
}
.part > button { align-self: start; margin-top: 1.625rem }

@media (width < 30rem) {
  .part { grid-template-columns: minmax(0, 3fr) minmax(0, 2fr) auto }
  .part > :nth-child(3) { grid-area: 2 / 1 / auto / 3 }
}
