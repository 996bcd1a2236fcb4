.what { font-weight: 400; overflow-wrap: anywhere }
.skeleton { height: 50rem }
.paging { margin-top: 1rem }

/* A merge's line may name hundreds of results. */
@media screen {
  .what { display: block; max-height: 12.5lh; overflow-y: auto }
}

@media (width < 48rem) {
  li { display: grid; justify-items: start; gap: .375rem }
}
