svg { position: absolute; inset: 0; width: 100%; height: 100%; }
.far { fill: #081a33; }
.near { fill: #050f21; }
.anchor, .stalk { fill: none; stroke: #11304f; stroke-width: 7; stroke-linecap: round; stroke-linejoin: round; }
.glow { fill: none; stroke: #58e0d8; stroke-opacity: 0.5; stroke-width: 3; stroke-linecap: round; stroke-dasharray: 0 13; }

/* The specks repeat every 420 pixels, so sliding down by that much loops without a jump. */
.snow {
  position: absolute;
  inset: -420px 0 0;
  background:
    radial-gradient(1.5px at 40px 30px, #cfeaff77, transparent) 0 0 / 173px 140px,
    radial-gradient(2px at 130px 120px, #cfeaff66, transparent) 0 0 / 251px 210px,
    radial-gradient(3px at 250px 300px, #cfeaff55, transparent) 0 0 / 337px 420px;
  animation: fall 50s linear infinite;
}
@keyframes fall { to { translate: 0 420px; } }

@media (prefers-reduced-motion: reduce) { .snow { animation: none; } }
