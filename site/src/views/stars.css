.stars, .stars span { display: inline-flex; }
.stars span:not(.earned) { opacity: 0.35; }
.earned { color: light-dark(#a87400, var(--brass)); }
.earned :global(svg) { fill: var(--brass); }
