.bubble { fill: #c9f6fd33; stroke: #c9f6fd; stroke-width: 1.5; opacity: 0; animation: spray 900ms ease-out; }
@keyframes spray { from { scale: 0.1; opacity: 1; } 60% { opacity: 0.9; } }

.noise {
  fill: var(--brass);
  stroke: #07152b;
  stroke-width: 7;
  stroke-linejoin: round;
  paint-order: stroke;
  font: italic bold 34px var(--font-heading);
  text-anchor: middle;
  rotate: -8deg;
  animation: pop 300ms ease-out;
}

.verdict { animation: pop 400ms ease-out; }
.verdict circle { stroke: #07152b; stroke-width: 2; }
.verdict path { fill: none; stroke: white; stroke-width: 3; stroke-linecap: round; stroke-linejoin: round; }
.right circle { fill: #1f9d5f; }
.wrong circle { fill: #dd3d36; }
@keyframes pop { from { scale: 0; } 70% { scale: 1.25; } }

@media (prefers-reduced-motion: reduce) { .bubble, .noise, .verdict { animation: none; } }
