header { display: flex; justify-content: space-between; align-items: center; font-size: 1.6rem; }
h2 { margin: 0; font: bold 1.55rem var(--font-heading); }
.summary { margin: -0.35rem 0 0; font: 1.02rem/1.35 var(--font-heading); }
:global(#askers) { flex: none; flex-wrap: wrap; row-gap: 0; }
.panel { display: flex; flex: 1; flex-direction: column; min-height: 4rem; margin: -0.6rem 0 0; padding: 0; }

.next { display: grid; flex: none; grid-template-columns: auto auto; gap: 0.5rem; }
.next :global(button) { height: auto; min-height: 2.75rem; padding-inline: 0.4rem; line-height: 1.15; white-space: normal; }
