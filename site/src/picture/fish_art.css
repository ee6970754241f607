.art { stroke-linecap: round; stroke-linejoin: round; }
.art.black { scale: 2; }
.bob { animation: bob 2.6s ease-in-out infinite alternate; }
@keyframes bob {
  from { translate: 0 -1px; rotate: -1.2deg; }
  to { translate: 0 1px; rotate: 1.2deg; }
}

.body { fill: currentColor; }
.fins { fill: color-mix(in srgb, currentColor 66%, #10233f); }
.feelers { fill: none; stroke: currentColor; stroke-width: 2; }
.gape { fill: #3b0f26; }
.teeth, .eye { fill: #fffdf4; }
.lines { fill: none; stroke: #10152e; stroke-opacity: 0.45; stroke-width: 1.7; }
.lights { fill: none; stroke: #2ff5ff; stroke-width: 3; stroke-dasharray: 0 6.5; }
.lamp { stroke: #fff7c2; stroke-width: 7; }
.halo { stroke: #fff2a033; stroke-width: 16; }
.glass { fill: #d8fbff44; stroke: #e6fdffaa; stroke-width: 1.2; }
.eye { stroke: #10152e55; stroke-width: 0.8; }
.pupil { fill: #10152e; }

/* A black fish in black water needs a rim of light. */
.black .body { fill: #0a0c18; stroke: currentColor; stroke-width: 0.9; }
.black .fins { fill: #171c35; stroke: currentColor; stroke-width: 0.7; }
.black .lines { stroke: currentColor; stroke-width: 0.9; stroke-opacity: 0.7; }

.name { fill: #e4eef5; font-family: var(--font-heading); text-anchor: middle; }
.name tspan { font-size: 1.18em; font-weight: bold; }

.wall {
  fill: color-mix(in srgb, currentColor 20%, #050b1c);
  fill-opacity: 0.72;
  stroke: currentColor;
  stroke-opacity: 0.8;
  stroke-width: 2;
}
.wall.lit { fill: color-mix(in srgb, currentColor 42%, #050b1c); stroke-opacity: 1; stroke-width: 4; }

@media (prefers-reduced-motion: reduce) { .bob { animation: none; } }
