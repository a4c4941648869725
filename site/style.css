@import "stet/look";

@palette { color: #2f7a68; gray: warm }

:root {
  --font-heading: "Iowan Old Style", "Palatino Linotype", Palatino, Georgia, "Liberation Serif", serif;
  --radius: 10px;
  --gold: #f3c969;
  --paper: light-dark(#f7f4ec, #161513);
}

body { background: var(--paper) }
h1 { font-size: 2rem; font-weight: 500 }
h2 { font-size: 1.35rem; font-weight: 500 }
.brand { font-family: var(--font-heading); font-size: 1.2rem; white-space: nowrap }
main.flow { max-width: 78rem }

/* Most screens have the kiln on the left, and a panel about it on the right. */
.workspace {
  display: grid;
  grid-template-columns: minmax(0, 1fr) 22rem;
  gap: 1.5rem;
  align-items: start;

  @media (max-width: 60rem) { grid-template-columns: minmax(0, 1fr) }
}

.disc {
  display: grid;
  place-items: center;
  border-radius: 50%;
  color: #14211d;
  font-weight: 600;
  font-variant-numeric: tabular-nums;
  line-height: 1;
  background: radial-gradient(ellipse at 32% 18%, #fff7, transparent 48%), var(--glaze);
  box-shadow: inset 0 -2px 4px #0003, 0 2px 3px #0006;

  &.unknown {
    color: #b5a99b;
    font-weight: 400;
    background: none;
    border: 1px dashed #8d8175;
    box-shadow: none;
  }

  &[data-verdict=proven] { box-shadow: inset 0 -2px 4px #0003, 0 0 0 2px #2a221d, 0 0 0 4px var(--gold) }
  &[data-verdict=thin] { scale: 0.74 }
}
