@import "stet/look";

/* This sheet has the page's frame, and what the views of several files share. Any other rule is in
   the sheet beside its view. */

@palette { color: #2f6f55; gray: warm }

/* A query that makes text smaller is in px, so that larger text never sets it off. One that only
   stacks things for want of room is in em, so that it does. */

:root {
  --font-heading: "Iowan Old Style", "Palatino Linotype", Palatino, Georgia, "Liberation Serif", serif;
  --font-sans: var(--font-heading);
  --font-size: 1.0625rem;
  --radius: 10px;

  /* Large text on a phone needs the width more than the margins do. */
  --gutter: min(1rem, 5vw);

  --night: #17292b;
  --paper: #fbf3df;
  --rule: #dccba4;
  --wood: #3d2a22;
  --drawing-ink: #6b5d4a;
  --gold: #f6c13d;
  --high: #b8432f;
  --low: #21688a;
}

html, body { background: var(--night) }

body { font-variant-numeric: lining-nums }

/* The picture and the desk under it are as wide as they can be without scrolling. */
main {
  width: clamp(57rem, (100dvh - 16rem) * 1000 / 520, 70rem);
  max-width: 100%;
  margin: 0 auto;
  padding: 0 calc(0.75 * var(--gutter)) 0.75rem;
  background: none;
}

main:has(.report) { width: 66rem }

.bar {
  display: flex;
  flex-wrap: wrap;
  align-items: center;
  gap: 0.25rem var(--gutter);
  min-height: 3.75rem;
  padding-block: 0.25rem;
  color: var(--paper);
}

.bar h1 { flex: 1 1 8rem; margin: 0; font-size: clamp(1.15rem, 4vw, 1.5rem) }

.progress { display: flex; align-items: center; gap: 0.75rem; margin: 0 }

.pips i {
  display: inline-block;
  width: 0.7rem;
  height: 0.7rem;
  margin-inline-end: 0.25rem;
  border: 1.5px solid #6f8784;
  border-radius: 50%;
}

.pips .done { border-color: var(--gold); background: var(--gold) }
.pips .now { border-color: var(--gold) }

.booth {
  overflow: hidden;
  border-radius: 16px;
  background: var(--paper);
  --background: var(--paper);
  --card: var(--paper);
  --secondary: #ede0bf;
  --muted: #ede0bf;
  box-shadow: 0 12px 40px #0007;
}

.desk {
  display: grid;
  grid-template-columns: auto 1fr;
}

@media (max-width: 40em) {
  .desk { grid-template-columns: 100% }
  .bar:has(.progress) { justify-content: space-between }
  .bar:has(.progress) h1 { display: none }
}

/* A phone on its side has the desk beside the picture, so that a glimpse is never scrolled away. */
@media (min-width: 641px) and (max-height: 560px) {
  main:has(.outdoors) { width: calc((100dvh - 3.5rem) * 590 / 520 + 21.5rem) }
  .bar { min-height: 2.75rem }
  .pips { display: none }
  .outdoors { display: grid; grid-template-columns: minmax(0, 1fr) min(20rem, 55vw) }
  .desk { grid-template-columns: 100%; grid-template-rows: auto 1fr }
}

:is(.bar, .desk, .next, dialog) button { max-width: 100%; white-space: normal }

dialog.confirm {
  max-width: calc(100% - 2.5 * var(--gutter));
  padding: calc(1.5 * var(--gutter));
}

button.primary {
  min-height: 3rem;
  padding-inline: calc(1.4 * var(--gutter));
  font-size: 1.1rem;
  font-weight: bold;
}

/* The look's own tint is lost on the paper. */
.alert.warning { border: 2px solid #9a3322 }

.bar button { flex: none; border: 1px solid #6f8784; background: none; color: var(--paper) }
.bar button:hover { background: #fff2 }

.report { --margin: clamp(var(--gutter), 4vw, 2.5rem) }

.report > section { padding: 1.75rem var(--margin) }
.report > section:not(:first-child) { border-top: 1px solid var(--rule) }
.report > section > :is(h2, h3) { margin: 0 0 0.5rem; outline: none; font-size: 1.5rem }
.report > section > p { max-width: 46rem; margin: 0 0 0.5rem }
