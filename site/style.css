@import "stet/look";

@palette { color: #b5482a; gray: warm }

:root {
  --font-heading: Georgia, "Liberation Serif", serif;
  --ink: #35212b;
  --paper: #fff8e8;
}

canvas {
  display: block;
  width: 100%;
  aspect-ratio: 5 / 3;
}
