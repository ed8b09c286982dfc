.order :global(.looks) { display: grid; grid-template-columns: repeat(auto-fill, minmax(14rem, 1fr)); gap: 0.6rem }
.order :global(.looks > li) { position: relative; padding: 0.5rem 0.5rem 0.5rem 0.15rem; border: 1px solid var(--border); border-radius: var(--radius); background: var(--card) }

.look { --sketch-height: 5.5rem; display: flex; align-items: center; gap: 0.6rem; overflow-wrap: anywhere }
.look > div { display: grid; justify-items: start }
.going-out { font-size: 0.85rem; text-wrap: balance }

/* A group's cards are stitched together, and each card draws its half of the stitches. */
.order :global(.looks > li):has(.with-previous, .with-next) { border-color: var(--foreground) }
:is(.with-previous, .with-next) .going-out { font-weight: 600 }
.with-previous::before, .with-next::after { content: ""; position: absolute; box-sizing: border-box; width: 0.4rem; height: 0.8rem; top: calc(50% - 0.4rem); border-block: 3px solid }
.with-previous::before { inset-inline-end: 100% }
.with-next::after { inset-inline-start: 100% }

@media (max-width: 32rem) {
  .order :global(.looks) { grid-template-columns: minmax(0, 1fr) }
  .with-previous::before, .with-next::after { width: 0.8rem; height: 0.4rem; border-block: none; border-inline: 3px solid }
  .with-previous::before { inset: auto auto 100% calc(50% - 0.4rem) }
  .with-next::after { inset: 100% auto auto calc(50% - 0.4rem) }
}

.styling { display: grid; grid-template-columns: minmax(0, 1fr) auto; gap: 0.75rem 2rem }
.preview { --sketch-height: 9rem; grid-area: 1 / 2 / span 2 }
