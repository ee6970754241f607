.notes { margin: 0; padding: 0; overflow-y: auto; list-style: none; counter-reset: note; }
li {
  display: flex;
  gap: 0.4rem;
  align-items: center;
  margin: 0;
  padding: 0.14rem 0.25rem;
  position: relative;
  border-bottom: 1px solid var(--rule);
  outline-offset: -2px;
}
li:hover, li:focus { background: #ffffff88; }
li::before { counter-increment: note; content: counter(note); flex: 0 0 1.1rem; font-size: 0.75rem; color: var(--faded-ink); }

.shorthand { flex: 1; font: italic 0.95rem var(--font-heading); }
.tag {
  display: inline-flex;
  gap: 0.15rem;
  align-items: center;
  margin-block: 0.08rem;
  padding: 0.1rem 0.3rem 0.1rem 0.45rem;
  vertical-align: middle;
  font-style: normal;
  background: #10263f;
  border-radius: 1rem;
}
.tag b { width: 0.7rem; text-align: center; }
.tag svg { width: 2.4rem; height: 1.4rem; }

.mark { display: flex; font-size: 1.1rem; color: var(--faded-ink); }
.mark.agrees { color: var(--good); }
.mark.clashes { color: var(--bad); }
.mark:not(.undrawn) :global(svg) { stroke-width: 3.5; }
li:has(.clashes) { background: #b3302a1f; }
li.cited { background: #f2c14e80; box-shadow: inset 0 0 0 2px #a87400; }
.tag.pale { background: #56679a; }
.tag.pale b { color: white; }
