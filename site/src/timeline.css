.timeline { margin: 0 0 1.25rem }
figcaption { margin: 0 0 0.6rem; color: var(--muted-foreground); font-size: 0.85rem }

/* Reversing the box starts a long history scrolled to its newest end. */
.scroller { display: flex; flex-direction: row-reverse; overflow-x: auto }
ol { display: flex; flex: 1 0 auto; gap: 0.3rem; margin: 0; padding: 0; list-style: none }
li { margin: 0 }

.firing {
  flex: 1 0 2.9rem;
  max-width: 5rem;

  a { display: grid; gap: 0.25rem; color: inherit; text-align: center; text-decoration: none }
  a:hover .upright { filter: brightness(1.07) }
  b { font-weight: 500 }
  small { color: var(--muted-foreground); font-size: 0.72rem; white-space: nowrap }
  .aside-note { color: inherit; font-weight: 600 }
  &.set-aside .upright { opacity: 0.35 }
}

.upright { flex-direction: column-reverse; height: 9rem; border-radius: 6px }

.repair {
  display: flex;
  flex-direction: column;
  gap: 0.4rem;
  align-items: center;
  padding: 0.25rem;
  border-radius: 6px;
  color: #fff6ec;
  font-size: 0.78rem;
  background: #8a5a44;

  span { max-height: 10rem; overflow: hidden; white-space: nowrap; text-overflow: ellipsis; writing-mode: vertical-rl }
}
