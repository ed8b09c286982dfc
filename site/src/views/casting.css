.casting { width: min(34rem, 100vw); max-width: none }
header { --sketch-height: 9rem; display: grid; grid-template-columns: auto minmax(0, 1fr); gap: 1.25rem }
.section-head { flex-wrap: nowrap; align-items: start; gap: 0.5rem }
.candidate { display: grid }
