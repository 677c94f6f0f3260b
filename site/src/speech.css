.speech {
  grid-area: caption;
  position: relative;
  display: flex;
  align-items: center;
  gap: 0.3rem;
  margin: auto 0.4rem 0;
  padding: 0.1rem 0.8rem 0.1rem 0.3rem;
  justify-self: center;
  border: 1px solid var(--ink);
  border-radius: 1.2rem;
  background: white;
  font: italic 0.95rem/1.1 var(--font-heading);
}

.speech svg {
  flex: none;
  width: 2.1rem;
  height: 2.1rem;
}
