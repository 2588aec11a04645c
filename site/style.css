@import "stet/look";

@palette { color: #f2a818 }

:root {
  --font-heading: "Palatino Linotype", Palatino, "Noto Serif", serif;
  --radius: 10px;
  --gold: #ffcb52;
  --background: #0b2a30;
  --foreground: #fff6e0;
  --card: #113940;
  --popover: #113940;
  --muted: #0b2a30;
  --muted-foreground: #b5d3cd;
  --accent: #1d5159;
  --border: #2b5f66;
  --input: #6b9a9c;
  --primary: #ffcb52;
  --primary-foreground: #3d1f08;
}

/* A tiled wall, lit from behind the slab. */
body {
  min-height: 100dvh;
  background:
    repeating-linear-gradient(60deg, #ffffff08 0 1px, transparent 1px 44px),
    repeating-linear-gradient(-60deg, #ffffff08 0 1px, transparent 1px 44px),
    radial-gradient(ellipse at 38% 45%, #17525a, var(--background) 75%);
}

main {
  display: grid;
  grid-template: "board header" auto "board panel" auto / minmax(0, 1fr) 22rem;
  align-content: center;
  gap: 1rem 2rem;
  max-width: 90rem;
  min-height: 100dvh;
  margin: auto;
  padding: 1.25rem 2rem;
  background: none;
}

main > header { grid-area: header; align-self: end }
main > header p { margin: 0.5rem 0 0; color: var(--muted-foreground) }
h1 { margin: 0; color: var(--gold); font-size: 2.6rem; font-style: italic; line-height: 1.05 }

.board {
  grid-area: board;
  place-self: center;
  position: relative;
  width: min(100%, max(100dvh - 4rem, 20rem) * var(--aspect));
  aspect-ratio: var(--aspect);
}

.board canvas { position: absolute; inset: 0; width: 100%; height: 100% }

@media (max-width: 56rem) {
  main {
    grid-template: "header" "board" "panel" / minmax(0, 1fr);
    align-content: start;
    gap: 0.5rem;
    padding: 0.75rem 0.25rem;
  }

  main > header { padding-inline: 0.5rem; text-align: center }
  h1 { font-size: 1.6rem }
  .board { width: min(100%, max(58dvh, 20rem) * var(--aspect)) }
}
