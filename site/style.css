@import "stet/look";

@palette { color: #f2c14e; gray: cool }

:root {
  --font-heading: "Iowan Old Style", "Palatino Linotype", Palatino, Georgia, "Liberation Serif", serif;
  --brass: #f2c14e;
  --mist: #a9c0d3;
  --ink: #2b2418;
  --faded-ink: #6b5d43;
  --rule: #dccda6;
  --good: #1a7548;
  --bad: #b3302a;
  background: #040a14;
}

body { background: none; }

.page {
  display: grid;
  grid-template: auto 1fr / minmax(0, 1fr);
  min-height: max(100dvh, 36rem);
  padding: 0 1rem 1rem;
  background: none;
}
.page > main { display: grid; grid-template-columns: minmax(0, 1fr) 23.5rem; gap: 1rem; }
.page > header { container-type: inline-size; display: flex; flex-wrap: wrap; gap: 0.5rem 1rem; align-items: center; padding: 0.65rem 0.25rem; }
h1 { margin: 0 auto 0 0; font-size: 1.7rem; color: #fff8e6; }

.deep {
  container-type: inline-size;
  display: grid;
  grid-template: minmax(0, 1fr) auto / minmax(0, 1fr);
  overflow: clip;
  border: 1px solid #ffffff1f;
  border-radius: 1rem;
}
.sea {
  position: relative;
  overflow: clip;
  background:
    radial-gradient(70% 55% at 50% -10%, #2b7c9a88, transparent),
    linear-gradient(#0f3a58, #0a2340 55%, #07152b);
}

.paper {
  display: flex;
  flex-direction: column;
  gap: 0.75rem;
  min-height: 0;
  padding: 1rem 1.1rem;
  color: var(--ink);
  background: linear-gradient(90deg, #e6d6ad, #f7edd2 0.9rem);
  border-radius: 0.3rem 1rem 1rem 0.3rem;
}

dialog { background: #0b1f38; }
dialog h2 { font: bold 1.4rem var(--font-heading); }
dialog p { color: #d5e2ec; }

.segmented { height: auto; background: #0e2036; }
.segmented > [aria-pressed="true"] { color: #fff8e6; background: #24476f; }
.segmented > [aria-pressed="false"] { color: var(--mist); }

/* Beside the tank, a list scrolls within whatever room is left, and doesn't stretch the page. */
.paper :is(.notes, .directions) { flex: 1 1 0px; min-height: 4rem; }

/* In a narrow window the notebook goes under the tank, and the page scrolls. Larger text needs a
   wider window, so this is in ems. It's 1000 pixels with the usual font. */
@media (max-width: 62.5em) {
  .page { min-height: 0; }
  .page > main { grid-template-columns: minmax(0, 1fr); }
  .deep { display: block; }
  .sea { height: clamp(20rem, 100svh - 15.5rem, 40rem); }
  .paper { border-radius: 1rem; }
  .paper :is(.notes, .directions) { flex: none; min-height: 0; }
}

@media (max-width: 600px) {
  .page { padding: 0 0.4rem 1rem; }
  .page > header { gap: 0.3rem 0; padding: 0.4rem 0; }
  .page > main { gap: 0.5rem; }
  h1 { padding-left: 0.3rem; font-size: 1.35rem; }
  .sea { height: clamp(22rem, 100svh - 16.5rem, 130vw); }
  .paper { padding: 0.9rem 0.7rem; background: #f7edd2; }
}
