@import "stet/look";

@palette { color: #24504a; gray: warm }

:root {
  --font-heading: "Iowan Old Style", "Palatino Linotype", Palatino, Georgia, "Liberation Serif", serif;
  --glow: #ffd75e;
  --glide: 0.42s cubic-bezier(0.3, 0.9, 0.3, 1);
}

@media (prefers-reduced-motion: reduce) {
  :root { --glide: 0s }
}
