@import "stet/look";

@palette { color: #f2a818 }

:root {
  --font-heading: "Palatino Linotype", Palatino, "Noto Serif", serif;
  --font-size: 15px;
  --radius: 10px;
  --gold: #ffcb52;
  --wall: #0b2a30;
}

/* The page is always dark, so that the syrup glows. */
main.dark {
  --foreground: #fff6e0;
  --card: #113940;
  --popover: #113940;
  --muted-foreground: #b5d3cd;
  --accent: #1d5159;
  --border: #2b5f66;
  --primary: var(--gold);
  --primary-foreground: #3d1f08;
}

/* A tiled wall, lit from behind the slab. */
body {
  min-height: 100dvh;
  background:
    repeating-linear-gradient(60deg, #ffffff08 0 1px, transparent 1px 44px),
    repeating-linear-gradient(-60deg, #ffffff08 0 1px, transparent 1px 44px),
    radial-gradient(ellipse at 38% 45%, #17525a, var(--wall) 75%);
}

main {
  display: grid;
  grid-template: "board header" auto "board panel" 1fr / minmax(0, 1fr) 22rem;
  gap: 1rem 2rem;
  max-width: 90rem;
  min-height: 100dvh;
  margin: auto;
  padding: 1.25rem 2rem;
  background: none;
}

main > header { grid-area: header; margin-top: max(0rem, 50dvh - 24rem) }
main > header p { margin: 0.5rem 0 0; color: var(--muted-foreground) }
.links { display: inline-flex; gap: 1.25rem }
h1 { margin: 0; color: var(--gold); font-size: 2.6rem; font-style: italic; line-height: 1.05 }

/* The slab stays put under the pointer, however the panel beside it grows. */
.stage {
  grid-area: board;
  position: sticky;
  top: 1.25rem;
  display: grid;
  place-items: center;
  height: max(100dvh - 2.5rem, 20rem);
}

.board {
  position: relative;
  width: min(100%, max(100dvh - 4rem, 20rem) * var(--aspect));
  aspect-ratio: var(--aspect);
}

.board canvas { position: absolute; inset: 0; width: 100%; height: 100% }

.cells {
  position: absolute;
  display: grid;
  grid-template-columns: repeat(var(--columns), 1fr);
  grid-auto-rows: 1fr;
}

/* The canvas draws the cursor, which follows the focus. */
.cells button {
  min-width: 0;
  min-height: 0;
  height: auto;
  padding: 0;
  border-radius: 0;
  outline-color: transparent;
  background: none;
}

.cells button[aria-disabled="true"] { cursor: default }

@media (hover: hover) {
  .cells button:hover:not([aria-disabled="true"]) { background: #13677022 }
}

button { touch-action: manipulation }
.choices button, .keypad button { border: 1px solid var(--border); background: var(--card) }
.choices button:hover, .keypad button:hover { border-color: var(--gold) }

.panel { grid-area: panel; display: grid; gap: 0.75rem; align-content: start }
.spread { display: flex; align-items: center; justify-content: space-between; gap: 0.25rem }

.choices { display: grid; grid-auto-flow: column; grid-auto-columns: 1fr; gap: 0.375rem }
.choices button { min-height: 2.6rem; padding-inline: 0.25rem }

.choices button[aria-pressed="true"] {
  border-color: var(--gold);
  background: var(--gold);
  color: var(--primary-foreground);
}

.choices .primary { background: var(--gold) }
.choices .hint { border-color: #d6336c; background: #8f1f48 }

.keypad { display: grid; grid-template-columns: repeat(6, 1fr); gap: 0.375rem }
.keypad button { min-height: 2.4rem; font-size: 1rem }
.keypad .erase { grid-column: span 2 }

/* A slip of baking paper, on which the game speaks. */
.slip {
  display: grid;
  gap: 0.5rem;
  align-content: start;
  min-height: 7.5rem;
  padding: 0.9rem 1rem;
  border-radius: var(--radius);
  background: #fbeecb;
  color: #3d1f08;
  box-shadow: 0 6px 18px #0005;
}

.slip.soaked { background: var(--gold); transition: background 4s }
.slip h2 { margin: 0; font-family: var(--font-heading); font-size: 1.5rem }
.slip p { margin: 0 }
.slip .verdict { font-weight: 700 }
.slip .complaint { color: #a3231b; font-weight: 600 }
.panel .warning, .book .warning { margin: 0; color: #ffb9a3 }

.setting { display: grid; gap: 0.375rem; padding-top: 0.75rem; border-top: 1px solid var(--border) }
.setting p { display: flex; align-items: baseline; gap: 0.75rem; margin: 0 }
.setting > small { min-height: 2lh }
.setting small { color: var(--muted-foreground) }

.number-box { display: grid; justify-items: center; gap: 0.375rem }
.number-box label { display: flex; align-items: center; gap: 0.75rem }
.number-box input { width: 5rem; text-align: center }

/* A notice moves into any open dialog, where it would take the color of the header's paragraphs. */
#notices p { color: inherit }

dialog.help { width: min(48rem, 100vw - 1.5rem); max-width: none; text-align: start }
.help h2, .book h2 { margin: 0; color: var(--gold); font: italic 700 1.8rem var(--font-heading) }
.help h3 { margin: 0 0 0.5rem; font: 700 1.25rem var(--font-heading) }
.help canvas { display: block; width: 100% }
.help figure { display: grid; gap: 0.5rem; align-content: start; margin: 0 }
.help li + li { margin-top: 0.5rem }

/* The book's title and buttons stay put, and its chapters scroll. */
dialog.book {
  display: flex;
  flex-direction: column;
  gap: 0.75rem;
  width: min(32rem, 100% - 1.5rem);
  max-width: none;
  text-align: start;
}

.book .outcome { margin: 0; text-align: center }
.book .outcome small { color: var(--muted-foreground) }
.chapters { min-height: 6rem; overflow-y: auto; scroll-padding-block: 3.5rem 0.5rem }
.chapters section { margin: 0; padding: 0; border-top: 1px solid var(--border) }

.chapters h3 {
  position: sticky;
  top: 0;
  z-index: 1;
  margin: 0;
  padding-block: 0.6rem;
  background: var(--popover);
  color: var(--muted-foreground);
  font: 400 1rem var(--font-sans);
}

.chapters h3:focus-visible { outline: none; text-decoration: underline }
.chapters h3 b { color: var(--foreground); font: 700 1.25rem var(--font-heading) }

.chapters ul { margin: 0; padding: 0.25rem 0.25rem 0.5rem; list-style: none }
.chapters li { display: flex; gap: 0.375rem; margin: 0 0 0.375rem }
.chapters li .icon { flex: none; width: 2.6rem; height: 2.6rem; color: var(--muted-foreground) }

/* A begun puzzle is a slip of baking paper, and a finished one has soaked gold. */
.chapters .open {
  display: block;
  flex: 1;
  min-height: 2.6rem;
  padding: 0.5rem 0.75rem;
  border-radius: var(--radius);
  background: #fbeecb;
  color: #3d1f08;
  text-align: start;
}

.chapters .finished { background: var(--gold) }
.chapters .unaided::after { content: "★" / ""; float: inline-end }
.chapters button[aria-current="true"] { font-weight: 700 }
.chapters .open:hover { filter: brightness(1.08) }
.chapters button:focus-visible { outline: 2px solid var(--foreground); outline-offset: 2px }

/* A high-contrast theme replaces the wall but not a canvas's colors, so each keeps a piece of it. */
@media (forced-colors: active) {
  canvas { forced-color-adjust: none; border-radius: var(--radius); background: var(--wall) }

  /* The theme has a color of its own for these, which fading would wash out. */
  button:disabled { opacity: 1 }
}

@media (max-width: 56rem) {
  main {
    grid-template: "header" "board" "panel" / minmax(0, 1fr);
    align-content: start;
    gap: 0.5rem;
    padding: 0.75rem 0.25rem;
  }

  main > header { margin: 0; padding-inline: 0.5rem; text-align: center }
  h1 { font-size: 1.6rem }
  .panel { width: min(100%, 30rem); margin-inline: auto; padding-inline: 0.5rem }
  .stage { position: static; height: auto }
  .board { width: min(100%, max(58dvh, 20rem) * var(--aspect)) }
}
