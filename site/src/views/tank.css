#tank { position: absolute; inset: 0; width: 100%; height: 100%; user-select: none; -webkit-user-select: none; }

.swimmer[role="button"] { cursor: pointer; }
.swimmer { outline: none; -webkit-tap-highlight-color: transparent; }
.ring { fill: transparent; stroke: transparent; stroke-width: 2.5; transition: fill 150ms, stroke 150ms; }
@media (hover: hover) { :where([role="button"]):hover .ring { fill: #ffffff14; } }
.named .ring { stroke: #ffffffaa; stroke-dasharray: 2 7; stroke-linecap: round; }
.swimmer.answer .ring { fill: #7fe3f230; stroke: #c9f6fd; stroke-dasharray: none; }
.swimmer.hinted .ring { stroke: var(--brass); stroke-width: 4; stroke-dasharray: 10 8; }
.swimmer[aria-pressed="true"] .ring { fill: #f2c14e2b; stroke: var(--brass); stroke-dasharray: none; }
.swimmer:focus-visible .ring { stroke: white; stroke-width: 4; }

.lifted { opacity: 0.35; }
#tank:has(.carried), #tank:has(.carried) .swimmer { cursor: grabbing; }
.carried { pointer-events: none; }
.carried text {
  fill: var(--brass);
  stroke: #07152b;
  stroke-width: 6;
  stroke-linejoin: round;
  paint-order: stroke;
  font: italic bold 18px var(--font-heading);
  text-anchor: middle;
}

.drag-caption { fill: var(--mist); font: italic 19px var(--font-heading); text-anchor: middle; animation: appear 900ms ease-in; }
@keyframes appear { from, 50% { opacity: 0; } }
