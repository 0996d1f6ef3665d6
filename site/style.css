@import "stet/look";

@palette { color: #24504a; gray: warm }

:root {
  --font-heading: "Iowan Old Style", "Palatino Linotype", Palatino, Georgia, "Liberation Serif", serif;
  --paper: #fbf5e6;
  --ink: #2b2620;
  --faint-ink: #6d624d;
  --met: #2c7350;
  --boards: #80583a;
  --glow: #ffd75e;
  --hint: #4fe6ff;
  --glide: 0.42s cubic-bezier(0.3, 0.9, 0.3, 1);
}

@media (prefers-reduced-motion: reduce) {
  :root { --glide: 0s }
}

h1, h2, h3 { font-family: var(--font-heading) }

/* Each room has its own paint. */
[data-room="foyer"] { --wall: #27504b }
[data-room="gallery"] { --wall: #2d4468 }
[data-room="patron"] { --wall: #6a2a31 }
[data-room="salon"] { --wall: #473355 }
[data-room="annex"] { --wall: #3b4046 }
