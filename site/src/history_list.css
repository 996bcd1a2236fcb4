.what { font-weight: 400; overflow-wrap: anywhere }
.skeleton { height: 50rem }
.paging { margin-top: 1rem }

@media (width < 48rem) {
  li { display: grid; justify-items: start; gap: .375rem }
}
