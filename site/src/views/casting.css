.casting { width: min(34rem, 100vw); max-width: none }
header { --sketch-height: 9rem; display: grid; grid-template-columns: auto minmax(0, 1fr); gap: 1.25rem }
.candidate { display: grid }
