.meals { flex-wrap: wrap; }
.meals button { flex-direction: column; gap: 0; height: auto; padding: 0.2rem 0.75rem; line-height: 1.2; }
.meals span { font: bold 1rem var(--font-heading); }
.meals small { display: flex; gap: 0.3rem; align-items: center; font-size: 0.72rem; color: inherit; }
