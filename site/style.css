@import "stet/look";

@palette { color: #0e6f7a; gray: warm }

:root {
  --radius: 10px;
  --font-heading: "Iowan Old Style", "Palatino Linotype", Palatino, Georgia, serif;
  --sea: #0b3741;
  --foam: #d9f2ee;
  --paper: #fdf8ec;
  --paper-edge: #e6dcc3;
  --ink: #2b2a33;
  --pencil: #6b6455;
  --gold: #ffcf4d;
  --good: #1d7346;
  --bad: #b3362b;
}

html { background: var(--sea) linear-gradient(#0f4a56, var(--sea) 40rem) no-repeat }
body { background: none }

h1, h2, h3 { font-family: var(--font-heading) }

.paper {
  padding: 0.9rem 1rem;
  border-radius: 14px;
  background: var(--paper);
  box-shadow: 0 6px 18px #0003;
}

/* A radio button that's drawn as a tile. The real one is invisible, and covers the tile. */
.choice {
  position: relative;
  display: flex;
  align-items: center;
  justify-content: center;
  gap: 0;
  border: 1px solid var(--paper-edge);
  border-radius: 7px;
  background: white;
  font-size: 0.8rem;
  font-weight: 500;
}

.choice input { position: absolute; inset: 0; width: 100%; height: 100%; margin: 0; opacity: 0; cursor: pointer }
.choice input:disabled { cursor: not-allowed }
.choice:hover { border-color: var(--primary) }
.choice:has(:checked) { border-color: var(--primary); background: var(--foam); box-shadow: 0 0 0 1px var(--primary); font-weight: 700 }
.choice:has(:focus-visible) { outline: 2px solid var(--ink); outline-offset: 2px }

@media (prefers-reduced-motion: reduce) {
  *, ::before, ::after { animation: none !important; transition: none !important }
}
