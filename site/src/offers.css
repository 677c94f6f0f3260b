.outline {
  fill: #f3faf7aa;
  stroke: #55847e;
  stroke-dasharray: 7 7;
  stroke-linecap: round;
  stroke-width: 2;
}

.door-outline,
.room-outline {
  fill: #ffd93d22;
  stroke: var(--berry);
  stroke-dasharray: 8 6;
  stroke-width: 3;
}

.room-outline { fill: transparent }

.plus {
  stroke: #55847e;
  stroke-linecap: round;
  stroke-width: 5;
}

.plot-name {
  fill: #2f5a55;
  font: 700 16px var(--font-heading);
}

.planned-edge,
.planned {
  fill: none;
  stroke-linecap: round;
}

.planned-edge { stroke: #1f5b78; stroke-width: 8 }
.planned { stroke: #d6f3ff; stroke-dasharray: 4 7; stroke-width: 3.5 }

/* An offer shows what it would build while it has the pointer or the keyboard's focus. */
.preview {
  visibility: hidden;
  pointer-events: none;
}

.offer:has(:global(:focus-visible)) .preview { visibility: visible }
.offer:has(:global(:focus-visible)) .outline { fill: transparent }

@media (hover: hover) {
  .offer:hover .preview { visibility: visible }
  .offer:hover .outline { fill: transparent }
}

/* Where the house is small, its words are drawn larger. */
:global(.small-house) .plot-name { font-size: 22px }

/* A thin outline is lost against bricks, and there's no quote to mark the wall. */
:global(.small-house) .knock .door-outline { stroke: #ffd93d; stroke-dasharray: 18 10; stroke-width: 9 }
