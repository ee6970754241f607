.naturalist {
  display: grid;
  grid-template-columns: 5.5rem 1fr auto;
  gap: 0.5rem 1rem;
  align-items: center;
  min-height: 7.25rem;
  padding: 0 1.25rem;
  background: #071221;
  border-top: 1px solid #ffffff1f;
}

.speech p { margin: 0; }
.headline { font: 1.2rem/1.25 var(--font-heading); color: #fff8e6; }
.speech .detail { margin-top: 0.25rem; font-size: 0.92rem; line-height: 1.3; color: var(--mist); }
.speech strong { font-weight: normal; color: var(--brass); }

/* However long a hint is, it stays on the screen, over the foot of the tank if need be. On a
   screen that holds only a few lines, it would leave no way to see the tank. */
@media (min-height: 19em) { .hinting { position: sticky; bottom: 0; } }

@container (max-width: 45rem) {
  .naturalist { grid-template: 1fr auto / 3rem 1fr; gap: 0.25rem 0.6rem; min-height: 9.75rem; padding: 0.4rem 0.6rem 0.6rem; }
  .headline { font-size: 1.02rem; line-height: 1.2; }
  .speech .detail { font-size: 0.82rem; }
}

/* On a phone, a hint or an answer with an objection takes the whole width, and the portrait drops beside the button. */
@container (max-width: 26rem) {
  .speech:has(strong), .hinting .speech { grid-area: 1 / 1 / auto / -1; }
  .speech:has(strong) + :global(.offers), .hinting :global(.offers) { grid-column: 2; }
}

/* On a short phone, a hint of two lines just fits under the tank. */
@media (max-width: 600px) and (max-height: 616px) {
  .hinting { min-height: 0; row-gap: 0.1rem; padding-block: 0.3rem; }
}
