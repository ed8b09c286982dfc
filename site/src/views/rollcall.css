.roll-call { --gap: 1.5rem; grid-column: 1 / -1 }
ul { display: grid; grid-template-columns: repeat(auto-fill, minmax(min(20rem, 100%), 1fr)); column-gap: 2.5rem; margin: 0; padding: 0; list-style: none }
li { display: flex; align-items: center; gap: 0.25rem; min-height: 3.25rem; margin: 0; padding-block: 0.35rem; border-bottom: 1px solid var(--border) }
li > div { display: grid; flex: 1; justify-items: start; min-width: 0; overflow-wrap: anywhere }

.call-back { display: flex; flex-wrap: wrap; align-items: center; justify-content: space-between; gap: 0.5rem 1rem }
.call-back p { flex: 1 1 10rem; margin: 0 }
.call-back button { height: auto; max-width: 100%; white-space: normal; overflow-wrap: anywhere }
