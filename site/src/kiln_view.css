/* Lengths go by the kiln's own width, so that the drawing keeps its shape on a phone. */
.kiln {
  container-type: inline-size;
  isolation: isolate;
  position: relative;
  color: #e9dfd2;
  color-scheme: dark;
  user-select: none;

  --unit: clamp(0.62px, 0.118cqw, 1px);
  --row-height: max(26px, 33 * var(--unit));
  --slant: 2.8cqw;
  --brick: #8a5a44;
}

.chamber {
  position: relative;
  padding: 4.5cqw 6cqw 1cqw 9cqw;
  border: 1.6cqw solid var(--brick);
  border-bottom: 0;
  border-radius: 50% 50% 0 0 / 9cqw 9cqw 0 0;
  background:
    radial-gradient(ellipse 42% 75% at 0 100%, #e8682e66, transparent),
    radial-gradient(ellipse 70% 40% at 35% 0, #b8502622, transparent),
    #211a16;
  box-shadow: inset 0 0 3cqw #000a;
}

.chimney {
  position: absolute;
  inset: 0 2.5cqw auto auto;
  width: 6cqw;
  height: 8cqw;
  border-top: 1cqw solid #6d4534;
  border-radius: 3px;
  background: repeating-linear-gradient(var(--brick) 0 1.3cqw, #6d4534 0 1.45cqw);
}

.bearings {
  display: flex;
  justify-content: space-between;
  max-width: none;
  margin: 0;
  padding: 0.45rem 2.4cqw;
  border-radius: 0 0 8px 8px;
  color: #fff6ec;
  font-size: 0.78rem;
  background: var(--brick);
}

.flames {
  position: absolute;
  inset: auto auto 2rem 2cqw;
  width: 6.4cqw;
  transform-origin: bottom;
  filter: drop-shadow(0 0 1.5cqw #f5933199);
  pointer-events: none;

  @media (prefers-reduced-motion: no-preference) { animation: flicker 1.7s ease-in-out infinite alternate }
}

@keyframes flicker {
  40% { transform: scaleY(1.07) skewX(-2deg) }
  to { transform: scaleY(0.95) skewX(2deg) }
}

.shelf {
  position: relative;
  padding: max(18px, (8 + min(var(--headroom), 45) * 0.75) * var(--unit)) 0 calc(10 * var(--unit));
}

.shelf-name {
  position: absolute;
  inset: auto auto calc(var(--rows) * var(--row-height) + 20 * var(--unit)) -4cqw;
  margin: 0;
  color: #c4b6a6;
  font-size: 0.72rem;
  line-height: 1;
  z-index: 1;
  text-shadow: 0 0 3px #000, 0 0 3px #000;
  pointer-events: none;

  b { color: #f1e8dc }
}

/* Each row is set a little to the right of the one in front, which gives the shelf its depth. */
.slab {
  position: relative;
  padding-block: 3px;

  &::before {
    content: "";
    position: absolute;
    inset: 0 calc((var(--rows) - 1) * var(--slant) / 2);
    border-radius: 4px;
    background: linear-gradient(#3b322b, #4a3f36);
    box-shadow: 0 calc(6 * var(--unit)) 0 #6a5b4d, 0 calc(12 * var(--unit)) 10px #0008;
    transform: skewX(calc(-1 * var(--lean)));
  }

  --lean: 33deg;
  @container (max-width: 36rem) { --lean: 21deg }
}

.spots, .column-names {
  position: relative;
  display: grid;
  grid-template-columns: repeat(var(--columns), minmax(0, 1fr));
  margin-left: calc(var(--row, 0) * var(--slant));
  margin-right: calc((var(--rows) - 1 - var(--row, 0)) * var(--slant));
  padding-inline: 1cqw;
  pointer-events: none;
}

.row-name, .column-names { color: #b5a99b; font-size: 0.7rem; text-align: center }
.row-name { position: absolute; inset: 25% -3.2cqw auto auto }

.spot {
  position: relative;
  display: grid;
  grid-template: 100% / 100%;
  place-items: center;
  height: var(--row-height);
  min-height: 0;
  padding: 0;
  border-radius: 50%;
  background: none;
  font-size: clamp(0.68rem, 1.7cqw, 0.85rem);
  pointer-events: auto;
  cursor: pointer;

  & :global(.disc) { width: min(78%, 5rem); height: 76%; transition: filter 0.15s }
  &:hover :global(.disc) { filter: brightness(1.15) }
  &[aria-pressed=true] { background: #fff3; box-shadow: 0 0 0 2px #fff }
}

/* A pot rises over the rows behind it, so only its own outline takes the pointer. */
.spot {
  & :global(.standing) {
    position: absolute;
    inset: auto 0 36%;
    display: flex;
    justify-content: center;
    pointer-events: none;
  }

  & :global(.pot) {
    height: calc((14 + min(var(--height), 45) * 1.25) * var(--unit));
    max-width: 70%;
    overflow: visible;
    filter: drop-shadow(0 1px 1.5px #000c);

    @media (prefers-reduced-motion: no-preference) { animation: set-down 0.35s ease-out }
  }

  & :global(.pot path) { pointer-events: auto }
  & :global(.valuable path) { stroke: var(--gold); stroke-width: 2px; vector-effect: non-scaling-stroke }
  & :global(.set-aside .pot) { opacity: 0.5 }
  & :global(.caution) {
    @container (max-width: 36rem) { inset: -0.35em -0.3em auto auto; font-size: 0.85em }
  }

  & :global(.disc.faint) { opacity: 0.55 }
  & :global(.disc.too-low) { opacity: 0.1 }
}

@keyframes set-down {
  from { opacity: 0; transform: translateY(-14px) }
}
