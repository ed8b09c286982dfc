.controls { align-items: end }
.controls input { width: 5.5rem }

.benches { --sketch-height: 3.75rem; display: grid; grid-template-columns: repeat(auto-fit, minmax(min(100%, 26rem), 1fr)); align-items: start; gap: 1rem }
h3 { font-size: 1.35rem }
li { break-inside: avoid }
.job { display: grid; flex: 1; overflow-wrap: anywhere }

/* The hours left are a length of tape, and each job covers its share. */
.measuring-tape {
  display: flex;
  height: 1.6rem;
  margin-block: 0.75rem;
  background: repeating-linear-gradient(90deg, #0007 0 1px, transparent 1px 0.5rem) top / 100% 30% no-repeat, #efd88a;
  print-color-adjust: exact;
}
.measuring-tape span { display: grid; place-items: center; overflow: hidden; border-inline-end: 1px solid var(--card); background: var(--foreground); color: var(--card); font-family: var(--font-heading) }
