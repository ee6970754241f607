.prospect { flex: none; margin: auto 0 -0.15rem; font-size: 0.9rem; line-height: 1.3; text-align: center; }
.prospect span { display: block; color: var(--faded-ink); }
