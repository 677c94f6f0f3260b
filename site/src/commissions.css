.brief {
  display: grid;
  gap: 0.3rem;
}

.brief h2 { font-size: 1.15rem }

.brief p { font-size: 0.9rem }

.wishes {
  margin: 0;
  padding: 0;
}

.wishes li {
  display: flex;
  align-items: center;
  gap: 0.5rem;
  margin: 0.2rem 0 0;
}

.met { color: var(--leaf) }
.broken { color: var(--berry); font-weight: 700 }

.job-list {
  display: grid;
  gap: 0.5rem;
}

.job {
  display: grid;
  grid-template-columns: 3.2rem 1fr auto;
  gap: 0.8rem;
  height: auto;
  padding: 0.5rem 0.7rem;
  text-align: start;
  white-space: normal;
}

.job[aria-current="true"] { border-color: var(--berry); background: #fcece4 }
.job strong { display: block; font: 700 1.05rem var(--font-heading) }
.job small { display: block; line-height: 1.25 }

/* A phone has no room for the best bill beside the job's title. */
@media (max-width: 30rem) {
  .job { grid-template-columns: 3.2rem minmax(0, 1fr); row-gap: 0.3rem }
  .job .badge { grid-column: 2; justify-self: start }
}

.silhouette {
  width: 100%;
  height: auto;
  fill: #c9777e;
}
