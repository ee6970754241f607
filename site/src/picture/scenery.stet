// The sea floor and the drifting specks behind the fish.

// Where each sea pen stands, and how tall it is.
const sea_pens = [(52, 95), (78, 140), (104, 76), (838, 70), (884, 128), (912, 92)]

pub view Scenery() {
  <div class="snow"></div>
  <svg viewBox="0 0 960 620" preserveAspectRatio="xMidYMax slice" aria-hidden="true">
    <linearGradient id="fading" x2="0" y2="1">
      <stop stop-color="#bfefff" stop-opacity="0.07"/>
      <stop offset="0.9" stop-color="#bfefff" stop-opacity="0"/>
    </linearGradient>
    <path
      fill="url(#fading)"
      d="M330 0h70L250 520H120ZM470 0h46l30 560h-130ZM590 0h60l200 500H720Z"
    />
    <path class="far" d="M0 520l70-34l90 40l70-12l110 52l200 10l130-30l70 8l110-70l110 36V620H0Z"/>
    <g class="anchor" transform="translate(730 548) rotate(24)">
      <circle cy="-66" r="9"/>
      <path d="M0-57V34M-22-42h44M-40 2Q-30 34 0 34T40 2M-44 14l4-14l12 8M44 14l-4-14l-12 8"/>
    </g>
    for (x, height) in sea_pens key x {
      <path class="stalk" d="M{x} 600q-12-{height / 2} 4-{height}"/>
      <path class="glow" d="M{x} 600q-12-{height / 2} 4-{height}"/>
    }

    <path class="near" d="M0 572Q90 556 190 588T430 600T680 584T960 570V620H0Z"/>
  </svg>
}
