.meals { flex-wrap: wrap; }
.meals button { flex-direction: column; gap: 0; height: auto; padding: 0.2rem 0.75rem; line-height: 1.2; }
.meals span { font: bold 1rem var(--font-heading); }
.meals small { display: flex; gap: 0.3rem; align-items: center; font-size: 0.72rem; color: inherit; }

@media (max-width: 62.5em) {
  .meals { order: 1; width: 100%; }
  .meals button { flex: 1; padding-inline: 0; }
}

@media (max-width: 600px) {
  .meals small { gap: 0.15rem; font-size: 0.66rem; }
}

/* Where four meals won't fit in a row, they go two by two. */
@container (max-width: 18rem) { .meals button { flex-basis: 40%; } }
