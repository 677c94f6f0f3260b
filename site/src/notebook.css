.notebook {
  grid-area: notebook;
  display: grid;
  align-content: start;
  gap: 1rem;
  overflow-y: auto;
  padding: 0.9rem 1.25rem 1.25rem;
}

/* Beside the picture, it scrolls by itself, and never makes the page longer. The width is
   stacked_width in screen.stet. */
@media (width > 56rem) {
  .notebook { contain: size }
}

h2 {
  margin-bottom: 0.4rem;
  font-size: 1.15rem;
}

small { color: #73594b }

.figures {
  display: flex;
  justify-content: space-around;
  margin: 0;
  padding: 0.5rem 0;
  border-block: 3px double var(--card-edge);
  text-align: center;
}

.figures div { display: block }
.figures dt { font-size: 0.8rem }
.figures dd { margin: 0; font: 700 1.5rem var(--font-heading) }

.mischief {
  display: grid;
  grid-template-columns: auto 1fr;
  align-items: center;
  gap: 0.6rem;
}

.remarks {
  display: grid;
  gap: 0.3rem;
  margin: 0;
  padding: 0;
}

.remarks li {
  display: grid;
  grid-template-columns: 2.5rem 1fr;
  align-items: center;
  column-gap: 0.5rem;
  margin: 0;
  padding: 0.35rem 0.5rem;
  border-radius: var(--radius);
}

.remarks svg { grid-row: span 2 }
.remarks q { font: italic 1rem/1.2 var(--font-heading) }
.cross { background: #f9dcd5 }
.admiring { background: #e4eed6 }
