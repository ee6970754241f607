figure { position: relative; flex: none; margin: 0; }
svg { display: block; width: 100%; max-height: 11rem; overflow: visible; }
.axis { fill: none; stroke: var(--faded-ink); stroke-opacity: 0.5; }
text { fill: var(--faded-ink); font-size: 11px; }

.you { color: #b3451e; }
.solver { color: #1d6a8a; }
polyline { fill: none; stroke: currentColor; stroke-width: 2; stroke-linejoin: round; }
.solver polyline { stroke-dasharray: 4 3; }
circle { fill: currentColor; }
.total { fill: currentColor; font-size: 12px; font-weight: bold; text-anchor: middle; }
.total.fewer { text-anchor: end; }
.total.more { text-anchor: start; }

figcaption { position: absolute; top: 0; right: 0; display: flex; gap: 0.75rem; margin: 0; font-size: 0.8rem; }
figcaption span::before { content: ""; display: inline-block; width: 1.1rem; margin-right: 0.3rem; vertical-align: middle; border-top: 2px solid; }
figcaption .solver::before { border-top-style: dashed; }
