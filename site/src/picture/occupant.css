.speech,
.speaking {
  animation: appear 0.3s;
  pointer-events: none;
}

.speech text {
  fill: var(--ink);
  font: italic 16px var(--font-heading);
}

.gurgle {
  fill: none;
  stroke: #2b7ea6;
  stroke-width: 3;
}

@media (prefers-reduced-motion: no-preference) {
  .gurgle { animation: throb 0.6s infinite alternate }
  .drifting { animation: drift 1.4s ease-in-out infinite alternate }
}

@keyframes appear { from { opacity: 0.15 } }
@keyframes throb { to { opacity: 0.2 } }
@keyframes drift { to { translate: 0 -5px } }
