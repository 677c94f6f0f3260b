.ring { pointer-events: none }
.band { scale: 0.7 }
.halo { scale: 0.6 }
.lost :is(.band, .halo) { scale: 1 }

.water {
  fill: none;
  stroke: #9fe3ff;
  stroke-dasharray: 9 5;
  stroke-linecap: round;
  stroke-linejoin: round;
  stroke-width: 3;
}

.sink { fill: transparent }

.sink:hover {
  fill: #ffe9a855;
  stroke: #d79a1c;
  stroke-width: 2.5;
}

@media (prefers-reduced-motion: no-preference) {
  .tumbling .band { animation: tumble 0.7s linear infinite }

  /* The water stops after half a minute, since a ring may be left in the trap all day. */
  .water { animation: flow 0.25s linear 120 }
}

@keyframes tumble { to { rotate: 1turn } }
@keyframes flow { to { stroke-dashoffset: -14 } }
