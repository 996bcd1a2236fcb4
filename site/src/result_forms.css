.pair { --column-width: 12rem; --gap: 1rem }
.hinted { display: grid; gap: .375rem }
