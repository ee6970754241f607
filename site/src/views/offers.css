.offers { display: flex; gap: 0.5rem; align-items: center; outline: none; }
.moves { display: grid; gap: 0.35rem; }
.moves button, .skip { background: #132944; border-color: #ffffff30; }
.moves button:hover, .skip:hover { background: #1d3b60; }
.ask { height: 3.25rem; min-width: 6rem; font-size: 1.1rem; }

.undo { position: absolute; top: 0.5rem; left: 0.5rem; display: flex; }
