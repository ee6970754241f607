.naturalist {
  display: grid;
  grid-template-columns: 5.5rem 1fr auto;
  gap: 0.5rem 1rem;
  align-items: center;
  min-height: 7.25rem;
  padding: 0 1.25rem;
  background: #071221;
  border-top: 1px solid #ffffff1f;
}

.speech p { margin: 0; }
.headline { font: 1.2rem/1.25 var(--font-heading); color: #fff8e6; }
.speech .detail { margin-top: 0.25rem; font-size: 0.92rem; line-height: 1.3; color: var(--mist); }
.speech strong { font-weight: normal; color: var(--brass); }
