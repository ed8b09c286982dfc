.fitting { display: grid; grid-template-columns: minmax(0, 1fr); gap: 1rem; padding: clamp(1rem, 2vw, 1.5rem) }
h2 { font-size: clamp(1.6rem, 2.6vw, 2.1rem); line-height: 1.15; overflow-wrap: anywhere }
h2 em { color: var(--muted-foreground) }

.croquis { --sketch-height: 19.5rem; display: flex }
.notes { flex: 1; min-width: 0 }
.notes > :not(.tape) { margin-inline-start: 1.75rem }
.why { margin-block: 0.5rem }

/* Each line is level with its place on the sketch, which is 256 units high. */
.tape { --unit: calc(var(--sketch-height) / 256); display: block; margin: 0 0 1.25rem; font-variant-numeric: tabular-nums }
.tape > div { position: relative; display: flex; align-items: center; gap: 0.6rem; height: calc(28 * var(--unit)); padding-inline-start: 1.75rem; white-space: nowrap }
.tape > div:first-child { height: calc(16 * var(--unit)); margin-bottom: calc(31 * var(--unit)) }
.tape > div::before { content: ""; position: absolute; left: calc(-17 * var(--unit)); width: calc(17 * var(--unit) + 1.25rem); border-top: 1px dashed var(--input) }
.tape dt { width: 3rem; color: var(--foreground); font-weight: 600 }
.tape dd { margin: 0 }
.tape .ease { margin-inline-start: auto }
.off .ease { color: var(--primary-text); font-weight: 600 }

.answers { display: grid; grid-template-columns: 1fr auto 1fr; gap: 0.5rem }
.answers button { min-height: 3rem; border-color: color-mix(in srgb, currentColor 35%, transparent); font-size: 1rem }
.answers button:hover { border-color: currentColor }
.yes { background: var(--success-soft); color: var(--success) }
.maybe { background: var(--warning-soft); color: var(--warning) }
.no { background: var(--destructive-soft); color: var(--destructive) }

@media (prefers-reduced-motion: no-preference) {
  .arriving { animation: arrive 0.5s ease-out }
}

@keyframes arrive { from { opacity: 0; translate: 0.75rem 0 } }

@media (max-width: 30rem) {
  .croquis { --sketch-height: 15rem; font-size: 0.8rem }
  .answers { grid-template-columns: 1fr 1fr }
  .maybe { grid-area: 2 / span 2 }
}
