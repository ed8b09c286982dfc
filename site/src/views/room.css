.room { display: grid; grid-template-columns: minmax(0, 1fr); align-items: start; gap: 1.5rem 2.5rem }

@media (min-width: 56rem) {
  .room { grid-template-columns: 29rem minmax(0, 1fr) }
}

.idle { padding: 3rem 2rem; text-align: center }
.idle button { align-self: center; justify-self: center }
.idle .row { justify-content: center }
.idle h2 { font-size: 2.1rem; line-height: 1.15 }
.awaited { width: 100%; text-align: start }
