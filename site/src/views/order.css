.order :global(.looks) { display: grid; grid-template-columns: repeat(auto-fill, minmax(14rem, 1fr)); gap: 0.6rem }
.order :global(.looks > li) { padding: 0.5rem 0.5rem 0.5rem 0.15rem; border: 1px solid var(--border); border-radius: var(--radius); background: var(--card) }

.look { --sketch-height: 5.5rem; display: flex; align-items: center; gap: 0.6rem; overflow-wrap: anywhere }
.look > div { display: grid; justify-items: start }

.styling { display: grid; grid-template-columns: minmax(0, 1fr) auto; gap: 0.75rem 2rem }
.preview { --sketch-height: 9rem; grid-area: 1 / 2 / span 2 }
