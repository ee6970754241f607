.figures { display: flex; justify-content: space-between; gap: 0.75rem; margin: 0; }
.figures div { display: grid; align-content: space-between; }
.figures div:last-child { text-align: right; }
dt { font-size: 0.78rem; color: var(--faded-ink); }
dd { margin: 0; font: bold 1.6rem/1.2 var(--font-heading); white-space: nowrap; }

.certainty { flex: none; height: 0.5rem; overflow: hidden; background: var(--rule); border-radius: 1rem; }
.certainty div { height: 100%; background: #1d7a74; border-radius: inherit; transition: width 600ms ease-out; }

.hints-taken { margin: -0.25rem 0; font-size: 0.85rem; color: var(--faded-ink); }

h2 { margin: 0.25rem 0 -0.5rem; padding-bottom: 0.25rem; font: bold 1.2rem var(--font-heading); border-bottom: 2px solid var(--ink); }
.blank { margin: 0.5rem 0; font: italic 1rem/1.4 var(--font-heading); color: var(--faded-ink); }
.directions { display: grid; align-content: start; gap: 0.75rem; margin: 0; padding-left: 1.4rem; overflow-y: auto; font: 1.08rem/1.35 var(--font-heading); }
