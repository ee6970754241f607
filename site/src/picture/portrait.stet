// The ship's naturalist, looking in through a porthole.
pub view Portrait() {
  <svg class="portrait" viewBox="0 0 100 100" aria-hidden="true">
    <clipPath id="porthole"><circle cx="50" cy="50" r="42"/></clipPath>
    <g clip-path="url(#porthole)" stroke-linecap="round">
      <rect width="100" height="100" fill="#f3dfae"/>
      <path d="M14 100C16 80 32 74 50 74S84 80 86 100Z" fill="#27506b"/>
      <path d="M40 73L50 94L60 73Z" fill="#fffaf0"/>
      <path d="M42 78L50 82L58 78V87L50 83L42 87Z" fill="#c8473f"/>
      <circle cx="50" cy="19" r="9" fill="#8d8f9c"/>
      <ellipse cx="50" cy="45" rx="24" ry="23" fill="#a9abb8"/>
      <path
        d="M31 48C33 38 44 37 50 30C56 37 67 38 69 48C70 66 60 76 50 76S30 66 31 48Z"
        fill="#c98d62"
      />
      <path d="M34 14L62 23" stroke="#c8473f" stroke-width="2.5"/>
      <g fill="#ffffff66" stroke="#3a2a18" stroke-width="1.8">
        <circle cx="41" cy="52" r="7"/>
        <circle cx="59" cy="52" r="7"/>
      </g>
      <path d="M42 52h0M58 52h0" stroke="#241a10" stroke-width="4.5"/>
      <path
        d="M48 51h4M36 43l8-1M56 40l8 1M44 66q7 4 13-1"
        fill="none"
        stroke="#3a2a18"
        stroke-width="1.8"
      />
    </g>
    <circle cx="50" cy="50" r="45" fill="none" stroke="#c99a35" stroke-width="9"/>
    <circle
      cx="50"
      cy="50"
      r="45"
      fill="none"
      stroke="#6e4f12"
      stroke-width="3.5"
      stroke-linecap="round"
      stroke-dasharray="0 28.27"
    />
  </svg>
}
