@import "stet/look";

@palette { color: #f2c14e; gray: cool }

:root {
  --font-heading: "Iowan Old Style", "Palatino Linotype", Palatino, Georgia, "Liberation Serif", serif;
  color-scheme: dark;
}

body { background: #0b2740; }
