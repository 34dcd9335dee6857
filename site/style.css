@import "stet/look";

@palette { color: #96341c; gray: warm }

/* This sheet has the paper and the type. Each view's own rules are in the sheet beside it. */
:root {
  color-scheme: light;
  --paper: #f5edd8;
  --leaf: #fbf6e8;
  --ink: #29221a;
  --faded: #675a47;
  --pencil: #77746f;
  --rule: #cbbd9c;
  --red: #96341c;
  --green: #3d5c38;
  --blue: #2c6591;
  --board: #efdfb9;

  --background: var(--paper);
  --foreground: var(--ink);
  --card: var(--leaf);
  --popover: var(--leaf);
  --border: var(--rule);
  --radius: 2px;
  --font-size: 17px;
  --font-sans: "Iowan Old Style", "Palatino Linotype", Palatino, Georgia, "Liberation Serif", serif;
  --font-heading: var(--font-sans);
}

body {
  min-height: 100dvh;
  background: var(--paper);
  box-shadow: inset 0 0 5rem #b897502b;
  line-height: 1.4;
}

h1, h2, h3, p { margin-block: 0 }
figure { margin: 0 }
h1, h2, h3 { font-weight: 400; letter-spacing: 0 }

button:not(.plain), .button { padding-inline: 1.1rem; border: 1px solid var(--ink); background: none; color: var(--ink) }
button:not(.plain):hover, .button:hover { background: var(--leaf) }

.book { max-width: 82rem; margin: 0 auto; padding: 1rem clamp(1rem, 3.5vw, 3rem) 3rem }

.masthead {
  display: flex;
  flex-wrap: wrap;
  align-items: baseline;
  gap: 0.25rem 1.25rem;
  margin-bottom: 1.25rem;
  padding-bottom: 0.5rem;
  border-bottom: 4px double var(--ink);
}

.masthead h1 { font-size: 1.9rem; font-variant: small-caps; letter-spacing: 0.04em }

.rubric { font-size: 0.78rem; letter-spacing: 0.14em; text-transform: uppercase; color: var(--faded) }
.ruled { display: flex; align-items: baseline; justify-content: space-between; gap: 1rem; padding-bottom: 0.25rem; border-bottom: 1px solid var(--ink) }
.aside { font-style: italic; color: var(--faded) }
.footnote { font-size: 0.88rem }

.spread { display: grid; grid-template-columns: minmax(0, 1fr) minmax(0, 1fr); gap: 2rem 3.5rem }
.spread > div { display: grid; grid-template-columns: minmax(0, 1fr); align-content: start; gap: 1.25rem }

.single { display: grid; grid-template-columns: minmax(0, 1fr); gap: 1.5rem; max-width: 66rem; margin: 0 auto }

/* A page of the guide, inside a ruled frame. */
.leaf {
  display: grid;
  grid-template-columns: minmax(0, 1fr);
  gap: 1.75rem;
  padding: 2.25rem clamp(1.4rem, 5vw, 3.5rem) 3rem;
  outline: 3px double var(--ink);
  outline-offset: calc(-1 * clamp(0.55rem, 1.5vw, 1rem));
  background: var(--leaf);
  box-shadow: 0 3px 16px #5b431a30, inset 0 0 4rem #d9bf7f30;
}

.leaf > header { display: grid; gap: 0.3rem; text-align: center }
.leaf h2 { font-size: clamp(1.9rem, 5vw, 2.9rem); font-variant: small-caps; letter-spacing: 0.03em; line-height: 1.05; scroll-margin-top: 20rem }
.leaf figcaption { margin: 0; font-size: 0.92rem; color: var(--faded); text-align: center; text-wrap: balance }

/* Headings take the focus so that a screen reader reads them, but they aren't controls. */
[tabindex="-1"]:focus { outline: none }

@media screen and (max-width: 56rem) {
  .spread { grid-template-columns: minmax(0, 1fr) }
}

@media print {
  body, .leaf { box-shadow: none }
  /* A view's own `display` would otherwise outrank this. */
  .masthead, .screen-only { display: none !important }
}
