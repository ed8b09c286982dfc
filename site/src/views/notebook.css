.news { padding-inline-start: 0.75rem; border-inline-start: 2px solid var(--primary-text) }
.list { --sketch-height: 3rem }
.list li { min-height: 3.75rem; padding-block: 0.35rem }
.verdicts { outline: none }
