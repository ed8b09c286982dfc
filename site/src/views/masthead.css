.masthead { display: grid; grid-template-columns: minmax(0, 1fr) auto auto; align-items: center; gap: 0.75rem 2.5rem }
h1 { font-size: clamp(1.35rem, 5vw, 2rem); line-height: 1.1 }
h1 em { color: var(--primary-text) }
.tools { --gap: 0.3rem }

.figures { display: flex; flex-wrap: wrap; gap: 0.25rem clamp(1rem, 3vw, 2.25rem); margin: 0 }
.figures > div { display: block }
dt { color: var(--muted-foreground); font-size: 0.68rem; letter-spacing: 0.1em; text-transform: uppercase }
dd { margin: 0; font-family: var(--font-heading); font-size: 1.5rem; line-height: 1.2; white-space: nowrap }

@media (max-width: 56rem) {
  .masthead { grid-template-columns: minmax(0, 1fr) auto; column-gap: 0.5rem }
  .figures { grid-area: 2 / span 2 }
  dd { font-size: 1.2rem }
}

@media (max-width: 30rem) {
  hgroup { display: contents }
  hgroup p { grid-area: 2 / span 2; margin-top: -0.6rem }
  h1 { font-size: 1.25rem }
  .tools { --gap: 0.15rem }
  .tools button:not(.icon) { padding-inline: 0.5rem }
  .figures { grid-row: 3 }
}

@media print {
  .masthead { margin-bottom: 1.5rem }
}
