/* The message takes the width of the buttons, and never changes it. */
.sharing { display: grid; grid-column: 1 / -1; contain: inline-size; align-items: end; margin: -0.5rem 0 0; font-size: 0.85rem; line-height: 1.2; text-align: center; }
.copied { color: var(--good); font-weight: bold; }
.refused { color: var(--bad); }
