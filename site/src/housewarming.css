.confetti {
  position: absolute;
  top: -1rem;
  width: 0.8rem;
  height: 0.45rem;
  pointer-events: none;
}

@media (prefers-reduced-motion: no-preference) {
  .confetti { animation: fall 2.4s ease-in }
}

@keyframes fall { to { translate: 3rem 100vh; rotate: 3turn } }
