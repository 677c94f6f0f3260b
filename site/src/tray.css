/* picture/frame.stet allows for its height, and for the width at which it wraps. */
.tray {
  grid-area: tray;
  display: flex;
  flex-wrap: wrap;
  align-items: center;
  justify-content: center;
  gap: 0.6rem 1.5rem;
  padding: 0.75rem;
  border: solid var(--card-edge);
  border-width: 2px 2px 0 0;
  background: #f5e8cd;
}

/* The cards give up a little width before the tools take a row of their own. */
.room-cards {
  display: grid;
  flex: 1 1 26.5rem;
  max-width: 32rem;
  grid-template-columns: repeat(4, minmax(0, 1fr));
  gap: 0.6rem;
}

.room-card {
  position: relative;
  display: grid;
  grid-template-columns: 100%;
  gap: 0.15rem;
  height: auto;
  padding: 0.3rem 0.3rem 0.2rem;
  font: 700 1rem var(--font-heading);
  text-transform: capitalize;
}

.room-card svg {
  width: 100%;
  height: auto;
  border-radius: 6px;
  transition: scale 0.25s;
}

.stock {
  position: absolute;
  top: 0.1rem;
  right: 0.1rem;
  padding: 0.1rem 0.45rem;
  border: 1px solid var(--ink);
  border-radius: 1rem;
  background: var(--brass);
  color: var(--ink);
}

.flipped { scale: -1 1 }

.tools {
  display: grid;
  grid-template-columns: repeat(3, auto);
  gap: 0.5rem;
}

:global(.scrolling) .tray { align-content: start }

button[aria-pressed="true"] {
  border-color: var(--berry);
  background: var(--berry);
  color: white;
}

/* This is stacked_width in screen.stet. */
@media (max-width: 56rem) {
  .tray { border-right: none }
  .room-card { font-size: min(0.9rem, 3.7vw) }
  .tools { display: flex; flex-wrap: wrap; justify-content: center; gap: 0.3rem }
  .tools button { padding-inline: 0.5rem }
}

/* A phone has no room for six in a row, and the smallest has none for three. The first width is
   phone_width in screen.stet. */
@media (max-width: 36rem) {
  .tools { display: grid }
}

@media (max-width: 22rem) {
  .tools { grid-template-columns: repeat(2, auto) }
}
