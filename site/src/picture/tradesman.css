.plumber { pointer-events: none }

@media (prefers-reduced-motion: no-preference) {
  .busy .wrench,
  .busy .leg { animation: swing 0.16s infinite alternate }

  .busy .other { animation-direction: alternate-reverse }
}

@keyframes swing {
  from { rotate: -16deg }
  to { rotate: 22deg }
}
