.offers { display: flex; gap: 0.5rem; align-items: center; outline: none; }
.moves { display: grid; gap: 0.35rem; }
.moves button, .skip { background: #132944; border-color: #ffffff30; }
.moves button:hover, .skip:hover { background: #1d3b60; }
.requests { display: grid; gap: 0.35rem; min-width: 6rem; }
.requests:empty { display: none; }
.ask { height: 3.25rem; min-width: 6rem; font-size: 1.1rem; }
.hint-button { gap: 0.25rem; padding-inline: 0.5rem; color: var(--brass); }
:global(.sea) > .hint-button { position: absolute; top: 0; right: 0; }

.undo { position: absolute; top: 0.5rem; left: 0.5rem; display: flex; }

@container (max-width: 45rem) {
  .offers { grid-column: 1 / -1; flex-wrap: wrap; justify-content: end; }
  .moves { flex: 1; grid-auto-flow: column; grid-auto-columns: 1fr; }
  .moves button { height: auto; min-height: 2.75rem; padding: 0.2rem 0.3rem; font-size: 0.8rem; line-height: 1.15; white-space: normal; }
  .requests { grid-auto-flow: column; align-items: center; min-width: auto; }
  .ask { height: 2.75rem; min-width: 4.5rem; }
  .undo { top: 0; left: 0; }
}

/* These squeeze up to leave Watch again on their left. In a row of its own, it would be where Skip was. */
@container (max-width: 22.5rem) {
  .segmented { flex: 1; }
  .segmented button { flex: auto; height: auto; padding: 0.2rem 0.3rem; font-size: 0.85rem; line-height: 1.15; white-space: normal; }
}
