.meals { flex-wrap: wrap; }
.meals button { flex-direction: column; gap: 0; height: auto; padding: 0.2rem 0.75rem; line-height: 1.2; }
.meals span { font: bold 1rem var(--font-heading); }
.meals small { display: flex; gap: 0.3rem; align-items: center; font-size: 0.72rem; color: inherit; }

.next { display: grid; flex: none; grid-template-columns: auto auto; gap: 0.5rem; }
.next button { height: auto; min-height: 2.75rem; padding-inline: 0.4rem; line-height: 1.15; white-space: normal; }

/* The message takes the width of the buttons, and never changes it. */
.sharing { display: grid; grid-column: 1 / -1; contain: inline-size; align-items: end; margin: -0.5rem 0 0; font-size: 0.85rem; line-height: 1.2; text-align: center; }
.copied { color: var(--good); font-weight: bold; }
.refused { color: var(--bad); }

@media (max-width: 62.5em) {
  .meals { order: 1; width: 100%; }
  .meals button { flex: 1; padding-inline: 0; }

  /* The list of notes doesn't give way here, so room is kept for the message, and no button moves. */
  .sharing { min-height: 2lh; }
}

@media (max-width: 600px) {
  .meals small { gap: 0.15rem; font-size: 0.66rem; }
}

/* Where four meals won't fit in a row, they go two by two. */
@container (max-width: 18rem) { .meals button { flex-basis: 40%; } }
