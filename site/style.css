@import "stet/look";

@palette { color: #2f7a68; gray: warm }

:root {
  --font-heading: "Iowan Old Style", "Palatino Linotype", Palatino, Georgia, "Liberation Serif", serif;
  --radius: 10px;
  --gold: #f3c969;
  --paper: #f7f4ec;

  @media (prefers-color-scheme: dark) { --paper: #161513 }
}

body { background: var(--paper) }
h1 { font-size: 2rem; font-weight: 500 }
h2 { font-size: 1.35rem; font-weight: 500 }
.brand { font-family: var(--font-heading); font-size: 1.2rem; white-space: nowrap }
main.flow { max-width: 78rem }

/* Most screens have the kiln on the left, and a panel about it on the right. */
.workspace {
  display: grid;
  grid-template-columns: minmax(0, 1fr) 22rem;
  gap: 1.5rem;
  align-items: start;
}

@media screen and (max-width: 60rem) {
  .workspace { display: flex; flex-direction: column; align-items: stretch }

  /* The panel is now below the kiln, so one that's about a chosen spot rises into view. */
  .panel.risen {
    position: sticky;
    bottom: 4rem;
    max-height: 42dvh;
    overflow-y: auto;
    box-shadow: 0 -4px 24px #0006;

    > * { flex: none }
  }
}

@media (max-width: 40rem) {
  h1 { font-size: 1.6rem }
}

.disc {
  display: grid;
  place-items: center;
  border-radius: 50%;
  color: #14211d;
  font-weight: 600;
  font-variant-numeric: tabular-nums;
  line-height: 1;
  background: radial-gradient(ellipse at 32% 18%, #fff7, transparent 48%), var(--glaze);
  box-shadow: inset 0 -2px 4px #0003, 0 2px 3px #0006;

  &.unknown {
    color: #b5a99b;
    font-weight: 400;
    background: none;
    border: 1px dashed #8d8175;
    box-shadow: none;
  }

  &[data-verdict=proven] { box-shadow: inset 0 -2px 4px #0003, 0 0 0 2px #2a221d, 0 0 0 4px var(--gold) }
  &[data-verdict=thin] { scale: 0.74 }
}

.caution {
  position: absolute;
  inset: -0.1em 6% auto auto;
  z-index: 1;
  display: grid;
  place-items: center;
  width: 1.35em;
  height: 1.35em;
  box-shadow: 0 0 0 1px #211a16;
  pointer-events: none;

  svg { width: 1.05em; height: 1.05em; stroke-width: 2.6 }
  &[data-caution=slipping] { border-radius: 3px; color: #4d2600; background: #f7c08a }
  &[data-caution=faulty] { border-radius: 50%; color: #fff; background: #d23c1e }
}

/* These show names and notes, which may be one long word. */
hgroup p, .alert, .reasons, .batch-name, dialog h2, .panel :is(h2, p, .muted) { overflow-wrap: anywhere }
header .row, header select { max-width: 100% }

.caption { max-width: none; margin: 0; font-size: 0.85rem }

.panel {
  --gap: 0.75rem;

  h2, h3, p { margin: 0 }
  h3 { margin-top: 0.5rem; font: 600 0.85rem var(--font-sans) }
}

.figures {
  display: flex;
  justify-content: space-between;
  gap: 0.75rem;
  margin: 0;

  dt { color: var(--muted-foreground); font-size: 0.78rem }
  dd { margin: 0; font: 1.7rem/1.2 var(--font-heading) }
}

.verdict {
  &[data-verdict=proven] { color: #4a3505; background: var(--gold) }
  &[data-verdict=promising] { color: #16362b; background: #bfe0c6 }
  &[data-verdict=slipping] { color: #4d2600; background: #f7c08a }
  &[data-verdict=airy] { color: #45300c; background: #ecd3a4 }
  &[data-verdict=faulty] { color: #55190a; background: #f5bba8 }
}

.swatch {
  display: inline-block;
  flex: none;
  width: 1.05rem;
  height: 1.05rem;
  border-radius: 50%;
  vertical-align: -0.2em;
  background: radial-gradient(circle at 32% 25%, #fff8, transparent 50%), var(--glaze);
  box-shadow: inset 0 0 0 1px #0002;
}

.shade-bar {
  display: flex;
  height: 0.8rem;
  overflow: hidden;
  border-radius: 4px;
  background: var(--muted);

  .swatch { flex-basis: 0; width: auto; height: auto; border-radius: 0; background: var(--glaze); box-shadow: none }
}

.against-usual { white-space: nowrap }

.shade-shares { font-size: 0.8rem }

.legend, .tally {
  display: grid;
  gap: 0.45rem;
  margin: 0;
  padding: 0;
  list-style: none;

  li { display: flex; gap: 0.5rem; align-items: center; margin: 0 }
  b { font-weight: 500 }
  small { margin-left: auto; color: var(--muted-foreground) }
}

.tally {
  grid-template-columns: repeat(3, auto);
  row-gap: 0.8rem;
  padding: 0.9rem 0.5rem 0.7rem;
  border-radius: var(--radius);
  color: #f1e8dc;
  background: #2a221d;

  li { flex-direction: column; align-self: start; text-align: center }
  .disc { position: relative; width: 3.2rem; height: 1.5rem }
}

.best-spots { display: flex; flex-wrap: wrap; gap: 0.35rem }

.pot-list {
  margin: 0;

  .pot { flex: none; width: 1.7rem; height: 1.7rem }
  li > div { flex: 1; min-width: 0; overflow-wrap: anywhere }
}

.witnesses, .left-out { max-height: 20rem; overflow: hidden auto; padding-right: 0.5rem }

.tools { --gap: 0.15rem; flex-wrap: nowrap }

.harmed {
  position: absolute;
  inset: auto auto -0.2rem 60%;
  width: 0.95rem;
  border-radius: 50%;
  color: #fff;
  font: 700 0.7rem/0.95rem var(--font-sans);
  text-align: center;
  background: #d23c1e;
  box-shadow: 0 0 0 1px #211a16;
}

/* This keeps its height when a pot is chosen, so that the list doesn't move under the pointer. */
.panel-top { --gap: 0.5rem; min-height: 7.4rem; overflow-wrap: anywhere }

.load-list {
  max-height: 29rem;
  margin-inline: -0.5rem;
  overflow: hidden auto;
  border-top: 1px solid var(--border);

  h3 { margin: 0.8rem 0.5rem 0.2rem }
  ul { padding: 0; list-style: none }
  li { margin: 0 }
}

.pot-row {
  display: flex;
  gap: 0.6rem;
  align-items: center;
  width: 100%;
  padding: 0.3rem 0.5rem;
  border-radius: 8px;
  text-align: start;

  &:hover { background: var(--muted) }
  &[aria-pressed=true] { background: var(--accent); box-shadow: inset 0 0 0 2px var(--primary) }
}

.pot-name {
  flex: 1;
  min-width: 0;
  overflow-wrap: anywhere;

  small { display: block; color: var(--muted-foreground) }
  .batch-warning { color: light-dark(#8a4300, #f7c08a) }
}

dialog:has(form) { width: min(34rem, 100vw - 1.5rem); max-width: none }

/* A table's cell would cut a name or a reason short, and pass its alignment on to a dialog. */
tbody .batch-name, td.reasons, td dialog { white-space: normal; text-align: start }

/* The other columns would scroll into view in the gutter beside the pinned one. */
.card .pin-first { margin-inline-start: 0; padding-inline-start: 0 }

.pair { display: grid; grid-template-columns: repeat(2, minmax(0, 1fr)); gap: 0.8rem 1rem }

.forms { display: grid; grid-template-columns: repeat(auto-fit, minmax(3.9rem, 1fr)); gap: 0.2rem }

.choice {
  display: flex;
  flex-direction: column;
  gap: 0.3rem;
  align-items: center;
  padding: 0.5rem 0;
  border-radius: 8px;
  font-size: 0.75rem;

  .pot { width: 2.2rem; height: 2.2rem }
  &:hover { background: var(--muted) }
  &[aria-pressed=true] { background: var(--accent); box-shadow: inset 0 0 0 2px var(--primary) }
}

.earlier-faults { display: grid; grid-template-columns: repeat(3, minmax(0, 1fr)); gap: 0.4rem }

.disc.bare { background: #0003; box-shadow: none }

.shades {
  display: grid;
  grid-template-columns: repeat(3, 1fr);
  gap: 0.2rem;

  .swatch { width: 2rem; height: 2rem }
}

.fault-rows {
  display: grid;
  grid-template-columns: 1fr auto;
  gap: 0.3rem;
  align-items: center;

  [aria-pressed=true][data-origin=firing] { color: #fff; background: #b8371c }
  [aria-pressed=true][data-origin=before] { color: #fff; background: #5d6470 }
}

.disc.steady { color: #c4b6a6; font-weight: 400; background: #0003; box-shadow: none }

.repair-list {
  margin: 0 -0.5rem;
  padding: 0;

  li { display: flex; gap: 0.1rem; align-items: center; margin: 0 0 0.2rem }
  .pot-row { flex: 1; width: auto; min-width: 0 }
  .icon { flex: none }
}

.headrooms { display: grid; grid-template-columns: repeat(auto-fill, minmax(4.2rem, 1fr)); gap: 0.5rem }

main > .alert { max-width: none; border: 1px solid var(--border) }

.backups { --gap: 0.6rem; button { width: 100% } }

.example-note {
  max-width: none;
  margin-block: -0.5rem 1rem;
  padding: 0.4rem 0.8rem;
  border-radius: 8px;
  font-size: 0.85rem;
  background: color-mix(in srgb, var(--primary) 13%, transparent);
}

.carried {
  position: fixed;
  z-index: 10;
  translate: -50% -90%;
  filter: drop-shadow(0 6px 5px #0008);
  pointer-events: none;

  .pot { display: block; height: calc(18px + min(var(--height), 45) * 1.3px) }
}

/* A spot's tooltip lies over the row in front, and mustn't take the clicks that are meant for it. */
.tip { pointer-events: none }
