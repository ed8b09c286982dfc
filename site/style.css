@import "stet/look";

/* Pattern paper, ink, and a red thread. */
@palette { color: #a82032; gray: warm; buttons: ink }

:root {
  --background: light-dark(#faf7f1, #191716);
  --card: light-dark(#fffefb, #211e1d);
  --radius: 4px;
  --font-heading: Didot, "Bodoni 72", "Bodoni MT", "Playfair Display", Georgia, "Liberation Serif", serif;
}

h1, h2, h3 { font-family: var(--font-heading); font-weight: 400 }
h2 { font-size: 1.5rem }

.page { display: grid; grid-template-columns: minmax(0, 1fr); gap: 1rem; max-width: 84rem; margin: auto; padding: 1.25rem clamp(1rem, 3vw, 2.5rem) 4rem }

.section-head { display: flex; flex-wrap: wrap; align-items: center; justify-content: space-between; gap: 0.5rem 1.5rem }
.fields { display: grid; grid-template-columns: repeat(auto-fit, minmax(5rem, 1fr)); align-items: end; gap: 0.75rem }
.eyebrow { color: var(--primary-text); font-size: 0.72rem; font-weight: 600; letter-spacing: 0.12em; text-transform: uppercase }

/* On a phone the tabs take two rows, so that none is out of sight. */
@media screen and (max-width: 42rem) {
  .page > [role=tablist] { display: grid; grid-template-columns: repeat(3, auto); gap: 0 0.5rem }
}

@media print {
  :root { --background: white; --card: white }
  .page { display: block; padding: 0 }
  .screen-only { display: none }
}
