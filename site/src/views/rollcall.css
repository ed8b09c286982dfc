.roll-call { --gap: 1.5rem; grid-column: 1 / -1 }
ul { display: grid; grid-template-columns: repeat(auto-fill, minmax(min(20rem, 100%), 1fr)); column-gap: 2.5rem; margin: 0; padding: 0; list-style: none }
li { display: flex; align-items: center; gap: 0.25rem; min-height: 3.25rem; margin: 0; padding-block: 0.35rem; border-bottom: 1px solid var(--border) }
li > div { display: grid; flex: 1; justify-items: start; min-width: 0; overflow-wrap: anywhere }
