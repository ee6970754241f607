.help { width: min(46rem, 100vw - 1.5rem); max-width: none; }
header { display: flex; justify-content: space-between; align-items: center; }
h2 { margin: 0; }
h3 { margin: 1rem 0 0; font: bold 1.15rem var(--font-heading); }
p { margin: 0.4rem 0 0; }

.example { display: flex; flex-wrap: wrap; gap: 0 1.5rem; justify-content: center; align-items: center; margin-top: 0.75rem; }
.example svg { width: min(17rem, 100%); }
ul { display: grid; flex: 1 1 17rem; gap: 1rem; margin: 0; padding: 0; list-style: none; }
li { margin: 0; padding: 0.6rem 0.8rem; color: var(--ink); background: #f7edd2; border-radius: 0.5rem; }
li p { font: 1rem/1.3 var(--font-heading); color: inherit; }

.legend { display: flex; flex-wrap: wrap; gap: 0.5rem; margin-top: 0.4rem; }
.legend li { display: flex; gap: 0.4rem; align-items: center; padding-block: 0.3rem; }
