section { --gap: 0.6rem }

.lineup {
  --sketch-height: 6.4rem;
  display: grid;
  grid-template-columns: repeat(auto-fill, minmax(3.9rem, 1fr));
  row-gap: 0.4rem;
  margin: 0;
  padding: 0;
  list-style: none;
}

.lineup li, .legend li { margin: 0 }
.figure { display: grid; justify-items: center; gap: 0; width: 100%; padding: 0.3rem 0; line-height: 1.25 }
.figure b { font-family: var(--font-heading) }
.wearer { max-width: 100%; overflow: hidden; font-size: 0.75rem; text-overflow: ellipsis; white-space: nowrap }
.penciled .wearer { color: var(--muted-foreground); font-style: italic; padding-inline: 2px }
.open .wearer { color: var(--destructive) }

.legend { display: flex; gap: 1rem; margin: 0; padding: 0; list-style: none; font-size: 0.8rem }
.legend li::before {
  content: "";
  display: inline-block;
  width: 0.65rem;
  height: 0.65rem;
  margin-inline-end: 0.35rem;
  border: 1px solid var(--muted-foreground);
  border-radius: 50%;
}
.legend .cast::before { background: var(--foreground) }
.legend .open::before { border: 1px dashed var(--destructive) }

.on-now { border-radius: var(--radius); box-shadow: inset 0 0 0 1px var(--primary-text) }
.moved .wearer { background: var(--warning-soft); color: var(--warning); font-weight: 600 }
