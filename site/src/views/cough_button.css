.cough {
  flex: none;
  height: auto;
  min-height: 3rem;
  padding-block: 0.3rem;
  white-space: normal;
  font: bold 1.1rem var(--font-heading);
  color: var(--ink);
  background: none;
  border: 2px solid var(--ink);
}
.cough:hover { background: #ffffff88; }
.cough.ready { color: white; background: var(--good); border-color: var(--good); box-shadow: 0 0 0 5px #1a754833; }
