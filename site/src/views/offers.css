.offers { display: flex; gap: 0.5rem; align-items: center; outline: none; }
.moves { display: grid; gap: 0.35rem; }
.moves button, .skip { background: #132944; border-color: #ffffff30; }
.moves button:hover, .skip:hover { background: #1d3b60; }
.requests { display: grid; gap: 0.35rem; min-width: 6rem; }
.requests:empty { display: none; }
.ask { height: 3.25rem; min-width: 6rem; font-size: 1.1rem; }
.hint-button { gap: 0.25rem; padding-inline: 0.5rem; color: var(--brass); }
:global(.sea) > .hint-button { position: absolute; top: 0; right: 0; }

.undo { position: absolute; top: 0.5rem; left: 0.5rem; display: flex; }
