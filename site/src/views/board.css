.board { display: grid; grid-template-columns: repeat(auto-fill, minmax(14rem, 1fr)); gap: 0.75rem }
.rail { padding: 0.9rem; break-inside: avoid; overflow-wrap: anywhere }
h3 { font-size: 1.35rem }

.timeline { display: block; width: 100%; height: 0.65rem; margin-block: 0.5rem 0.8rem }
.waiting, .changing { fill: var(--border) }
.changing.quick { fill: var(--primary-text) }
.walking { fill: var(--foreground) }
.walking.untried { fill: var(--input) }

.hanger { --sketch-height: 4.5rem; display: flex; align-items: center; gap: 0.75rem }
.hanger > div { display: grid; justify-items: start; gap: 0.1rem }
.hanger .work { color: var(--warning) }

.change { margin: 0.35rem 0; padding-block: 0.2rem; border-block: 1px dashed var(--border); color: var(--muted-foreground); font-size: 0.72rem }
.change.quick { border-color: currentColor; color: var(--primary-text) }

@media print {
  .board { grid-template-columns: repeat(3, 1fr) }
}
