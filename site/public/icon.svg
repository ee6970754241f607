<svg xmlns="http://www.w3.org/2000/svg" viewBox="0 0 64 64">
  <rect width="64" height="64" rx="14" fill="#14527a"/>
  <circle cx="33" cy="39" r="19" fill="#27305c" stroke="#9aa7d8" stroke-width="2"/>
  <path d="M13 18L4 11V27L13 21Q34 31 58 24L45 20L59 16Q40 3 13 18Z" fill="#0a0c18" stroke="#9aa7d8" stroke-width="1.5"/>
  <circle cx="46" cy="15" r="2.5" fill="#fff"/>
  <path d="M27 41L20 36V48L27 43Q38 53 46 42Q38 31 27 41Z" fill="#ff9f43"/>
</svg>
