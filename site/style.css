@import "stet/look";

@palette { color: #f2c14e; gray: cool }

:root {
  --font-heading: "Iowan Old Style", "Palatino Linotype", Palatino, Georgia, "Liberation Serif", serif;
  --brass: #f2c14e;
  --mist: #a9c0d3;
  --ink: #2b2418;
  --faded-ink: #6b5d43;
  --rule: #dccda6;
  --good: #1a7548;
  --bad: #b3302a;
  background: #040a14;
}

body { background: none; }

.page {
  display: grid;
  grid-template: auto 1fr / minmax(0, 1fr);
  min-height: max(100dvh, 36rem);
  padding: 0 1rem 1rem;
  background: none;
}
.page > main { display: grid; grid-template-columns: minmax(0, 1fr) 23.5rem; gap: 1rem; }
.page > header { container: header / inline-size; display: flex; flex-wrap: wrap; gap: 0.5rem 1rem; align-items: center; padding: 0.65rem 0.25rem; }
h1 { margin: 0 auto 0 0; font-size: 1.7rem; color: #fff8e6; }

.deep {
  container: deep / inline-size;
  display: grid;
  grid-template: minmax(0, 1fr) auto / minmax(0, 1fr);
  overflow: clip;
  border: 1px solid #ffffff1f;
  border-radius: 1rem;
}
.sea {
  position: relative;
  overflow: clip;
  background:
    radial-gradient(70% 55% at 50% -10%, #2b7c9a88, transparent),
    linear-gradient(#0f3a58, #0a2340 55%, #07152b);
}

.paper {
  display: flex;
  flex-direction: column;
  gap: 0.75rem;
  min-height: 0;
  padding: 1rem 1.1rem;
  color: var(--ink);
  background: linear-gradient(90deg, #e6d6ad, #f7edd2 0.9rem);
  border-radius: 0.3rem 1rem 1rem 0.3rem;
}

dialog { background: #0b1f38; }
dialog h2 { font: bold 1.4rem var(--font-heading); }
dialog p { color: #d5e2ec; }

.segmented { height: auto; background: #0e2036; }
.segmented > [aria-pressed="true"] { color: #fff8e6; background: #24476f; }
.segmented > [aria-pressed="false"] { color: var(--mist); }

/* Beside the tank, a list scrolls within whatever room is left, and doesn't stretch the page. */
.paper :is(.notes, .directions) { flex: 1 1 0px; min-height: 4rem; }

/* The rest of this sheet has every size at which the layout changes, but for one that comes with
   Stet's look: it hides what's `wide-only` at 48rem. A size in ems or rems grows with the browser's
   font, and the pixels given for it are at the usual 16. screens.tests tries both sides of each
   width. A view's own sheet comes after this one, so a rule for its elements starts with `.page`
   to outrank it. */

/* Up to 1000 pixels, the notebook goes under the tank, and the page scrolls. */
@media (max-width: 62.5em) {
  .page { min-height: 0; }
  .page > main { grid-template-columns: minmax(0, 1fr); }
  .deep { display: block; }
  .sea { height: clamp(20rem, 100svh - 15.5rem, 40rem); }
  .paper { border-radius: 1rem; }
  .paper :is(.notes, .directions) { flex: none; min-height: 0; }
  .page .meals { order: 1; width: 100%; }
  .page .meals button { flex: 1; padding-inline: 0; }

  /* The list of notes doesn't give way here, so room is kept for the message, and no button moves. */
  .page .sharing { min-height: 2lh; }
}

/* Where the tank is up to 720 pixels wide, the naturalist's buttons have no room beside her words,
   and go under them. That's in a window of up to 754, and again beside the notebook up to 1146. */
@container deep (max-width: 45rem) {
  .page .naturalist { grid-template: 1fr auto / 3rem 1fr; gap: 0.25rem 0.6rem; min-height: 9.75rem; padding: 0.4rem 0.6rem 0.6rem; }
  .page .headline { font-size: 1.02rem; line-height: 1.2; }
  .page .speech .detail { font-size: 0.82rem; }
  .page .offers { grid-column: 1 / -1; flex-wrap: wrap; justify-content: end; }
  .page .moves { flex: 1; grid-auto-flow: column; grid-auto-columns: 1fr; }
  .page .moves button { height: auto; min-height: 2.75rem; padding: 0.2rem 0.3rem; font-size: 0.8rem; line-height: 1.15; white-space: normal; }
  .page .requests { grid-auto-flow: column; align-items: center; min-width: auto; }
  .page .ask { height: 2.75rem; min-width: 4.5rem; }
  .page .undo { top: 0; left: 0; }
}

/* A phone gets a tall tank and thin margins. This is in pixels, to match `phone_width` in
   state/stage.stet, which arranges the fish for that tank. */
@media (max-width: 600px) {
  .page { padding: 0 0.4rem 1rem; }
  .page > header { gap: 0.3rem 0; padding: 0.4rem 0; }
  .page > main { gap: 0.5rem; }
  h1 { padding-left: 0.3rem; font-size: 1.35rem; }
  .sea { height: clamp(22rem, 100svh - 16.5rem, 130vw); }
  .paper { padding: 0.9rem 0.7rem; background: #f7edd2; }
  .page .meals small { gap: 0.15rem; font-size: 0.66rem; }

  /* At this height, which is 22rem + 16.5rem, the tank stops shrinking. So a hint squeezes up, and
     one of two lines just fits under it. */
  @media (max-height: 616px) {
    .page .hinting { min-height: 0; row-gap: 0.1rem; padding-block: 0.3rem; }
  }
}

/* In a window of up to 430 pixels, a hint or an answer with an objection needs the whole width, and
   the portrait drops beside the button. */
@container deep (max-width: 26rem) {
  .page .speech:has(strong), .page .hinting .speech { grid-area: 1 / 1 / auto / -1; }
  .page .speech:has(strong) + .offers, .page .hinting .offers { grid-column: 2; }
}

/* In one of up to 374, the buttons after the cough squeeze up to leave Watch again on their left.
   In a row of its own, it would be where Skip was. */
@container deep (max-width: 22.5rem) {
  .page .offers .segmented { flex: 1; }
  .page .offers .segmented button { flex: auto; height: auto; padding: 0.2rem 0.3rem; font-size: 0.85rem; line-height: 1.15; white-space: normal; }
}

/* This is just under 360 pixels, the width of many phones. On a narrower one, the three figures and
   the three fish in a note shrink, so that each still fits in its row. */
@media (max-width: 22.45em) {
  .page .figures dd { font-size: 1.2rem; }
  .page .tag svg { width: 1.55rem; }
}

/* Where four meals won't fit in a row, they go two by two. From 320 pixels up, only a larger font
   brings that about, so test/fitting.mjs tries it. */
@container header (max-width: 18rem) {
  .page .meals button { flex-basis: 40%; }
}

/* However long a hint is, it stays on the screen, over the foot of the tank if need be. On a
   screen that holds only a few lines, it would leave no way to see the tank. */
@media (min-height: 19em) {
  .page .hinting { position: sticky; bottom: 0; }
}
