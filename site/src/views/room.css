.room { display: grid; grid-template-columns: minmax(0, 1fr); align-items: start; gap: 1.5rem 2.5rem }

@media (min-width: 56rem) {
  .room { grid-template-columns: 29rem minmax(0, 1fr) }
}
