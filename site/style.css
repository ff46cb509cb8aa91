@import "stet/look";

@palette { color: #b62b27 }

/* The colors are the dyes in src/art/marks.stet. */
:root {
  --ink: #150f2e;
  --night: #1b1c5a;
  --cream: #f8ecd0;
  --sand: #efcf8a;
  --gold: #f9c834;
  --ochre: #e09a1a;
  --madder: #b62b27;
  --rose: #ee9484;
  --font-sans: Rockwell, "Roboto Slab", Georgia, "DejaVu Serif", serif;
  --font-heading: var(--font-sans);
  --hem: clamp(34px, 7.2vmin, 76px);
  --selvedge: clamp(16px, 3.8vmin, 40px);
}

.cloth {
  position: fixed;
  inset: 0;
  display: grid;
  grid-template:
    "top top top" var(--hem)
    "left field right" minmax(0, 1fr)
    "bottom bottom bottom" calc(var(--hem) * 0.75)
    / var(--selvedge) minmax(0, 1fr) var(--selvedge);
  background: var(--night);
  color: var(--ink);
  user-select: none;
  -webkit-user-select: none;
}

.field {
  grid-area: field;
  position: relative;
  box-shadow: 0 0 0 2px var(--ink), 0 0 0 4px var(--cream);
}

#stage {
  display: block;
  width: 100%;
  height: 100%;
  touch-action: none;
}
