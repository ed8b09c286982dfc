.sketch {
  --line: light-dark(#3a3230, #cfc6bc);
  --skin: light-dark(#f1e9dd, #4a4440);
  --wash: 12%;
  display: block;
  flex: none;
  height: var(--sketch-height, 3.5rem);
  aspect-ratio: 100 / 256;
  stroke: var(--line);
  stroke-width: 0.8;
  stroke-linecap: round;
  stroke-linejoin: round;
}

.skin { fill: var(--skin) }
.hair, .shoes { fill: var(--line) }
.arm-line { fill: none; stroke-width: 5.6 }
.arm { fill: none; stroke: var(--skin); stroke-width: 4 }
.cloth { fill: currentColor; transition: fill 0.6s }
.seams { fill: none; stroke: #0006 }
:is(.dyed-black, .dyed-navy, .dyed-wine).cast .seams { stroke: #fff6 }

.penciled, .open { --line: light-dark(#9c938b, #857d76); --skin: var(--card); stroke-width: 1.4 }
.penciled .cloth { fill: color-mix(in srgb, currentColor var(--wash), var(--card)) }
.penciled .seams { stroke: var(--line) }
.open .cloth { fill: var(--card); stroke: var(--destructive); stroke-width: 2.5; stroke-dasharray: 5 6 }
.open .seams { display: none }

@media (prefers-color-scheme: dark) {
  .sketch { --wash: 0% }
}
