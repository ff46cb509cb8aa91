@import "stet/look";

@palette { color: #b62b27 }

/* The colors are the dyes in src/art/marks.stet. */
:root {
  --ink: #150f2e;
  --night: #1b1c5a;
  --cream: #f8ecd0;
  --sand: #efcf8a;
  --gold: #f9c834;
  --madder: #b62b27;
  --cobalt: #1f62b4;
  --font-sans: Rockwell, "Roboto Slab", Georgia, "DejaVu Serif", serif;
  --font-heading: var(--font-sans);
  /* The border's thickness. src/rules/hems.stet depends on --hem, and src/scene/labels.stet on
     --selvedge. */
  --hem: clamp(34px, 7.2vmin, 76px);
  --selvedge: clamp(19px, 3.8vmin, 40px);
}

.cloth {
  position: fixed;
  inset: 0;
  display: grid;
  grid-template:
    "top top top" var(--hem)
    "left field right" minmax(0, 1fr)
    "bottom bottom bottom" calc(var(--hem) * 0.75)
    / var(--selvedge) minmax(0, 1fr) var(--selvedge);
  background: var(--night);
  color: var(--ink);
  user-select: none;
  -webkit-user-select: none;
}

.field {
  grid-area: field;
  position: relative;
  box-shadow: 0 0 0 2px var(--ink), 0 0 0 4px var(--cream);
}

#stage {
  display: block;
  width: 100%;
  height: 100%;
  touch-action: none;
}

/* What lies over the picture looks like the maker's labels on a bolt of cloth. */
.label,
.cloth button {
  border: 2px solid var(--ink);
  border-radius: 12px;
  background: var(--cream);
  color: var(--ink);
  box-shadow: 3px 3px 0 var(--ink);
}

.cloth button {
  font-weight: 700;
}

.cloth button:hover {
  background: var(--gold);
  color: var(--ink);
}

.cloth:focus-visible {
  outline: none;
}

.welcome {
  display: grid;
  justify-items: center;
  gap: 0.55rem;
  width: min(32rem, 94%);
  padding: 1.1rem 1.4rem 1.3rem;
  border-radius: 26px;
  outline: 3px dotted var(--madder);
  outline-offset: -10px;
  text-align: center;
  font-size: 0.95rem;
  line-height: 1.35;
}

.welcome > * {
  margin: 0;
}

.welcome h1 {
  color: var(--night);
  font-size: clamp(1.5rem, 6.4vmin, 2.7rem);
  font-weight: 800;
  line-height: 1.1;
  text-shadow: 2px 2px 0 var(--gold);
}

.cloth .go {
  padding: 0.45em 1.5em;
  background: var(--madder);
  color: var(--cream);
  font-size: 1.15rem;
}

.for-touch {
  display: none;
}

.situation.blocked {
  background: var(--gold);
}

.dare {
  display: flex;
  align-items: center;
  gap: 0.5em;
  padding: 0.35em 0.7em 0.35em 0.4em;
  font-size: 0.9rem;
  line-height: 1.2;
}

.dare.trying {
  background: var(--gold);
}

.dare p {
  margin: 0;
  font-size: 0.92em;
}

.dare .number {
  display: grid;
  justify-items: center;
  font-weight: 700;
  white-space: nowrap;
}

.dare .terms {
  display: flex;
  flex-wrap: wrap;
  column-gap: 0.8em;
}

.motif {
  width: 3.2em;
  border-radius: 8px;
}

.motif canvas {
  display: block;
  width: 100%;
}

.tally {
  justify-items: center;
  white-space: nowrap;
}

.situation,
.tally {
  display: grid;
  gap: 2px;
  padding: 0.4em 0.8em;
  line-height: 1.25;
  pointer-events: none;
}

.warning {
  margin: 0;
  padding: 0.2em 0.8em;
  border-radius: 12px;
  background: var(--madder);
  color: var(--cream);
  font-size: 0.75rem;
  text-align: center;
}

.label small {
  color: inherit;
  font-size: 0.85em;
}

.label kbd {
  border: 0;
  background: var(--night);
  color: var(--cream);
  font: inherit;
}

.beads {
  display: flex;
  gap: 0.12em;
}

.beads i {
  width: 0.7em;
  height: 0.7em;
  border: 1.5px solid var(--ink);
  border-radius: 50%;
}

.beads .lit {
  background: var(--madder);
}

.field .hop {
  border-radius: 50%;
  background: var(--gold);
  font-size: 1.25rem;
  touch-action: none;
}

.field .call {
  padding: 0;
  border-radius: 22px;
  font-size: 1.1rem;
  touch-action: none;
}

/* A toast mustn't catch the finger that's leading the walker. */
.toasts,
.toast {
  pointer-events: none;
}

.toast {
  width: max-content;
  min-height: 0;
  padding: 0.25em 0.8em;
  border: 2px solid var(--cream);
  background: var(--night);
  color: var(--cream);
  font-weight: 700;
}

.toast :is(button, svg) {
  display: none;
}

@media (pointer: coarse) {
  .for-keys { display: none; }
  .for-touch { display: block; }
}

/* A narrow or short window has smaller letters. */
@media (max-width: 700px), (max-height: 520px) {
  .label { font-size: 0.7rem; }
  .beads { font-size: 0.85em; }
  .tools button { padding-inline: 0.55rem; }
  .welcome { width: min(23rem, 94%); gap: 0.3rem; padding: 0.9rem 1rem 1rem; }
  .welcome .go { min-height: 0; padding-block: 0.3em; font-size: 1rem; }
  .toast { margin-top: 1px; padding: 0 0.5em; border-width: 1px; font-size: 0.7rem; line-height: 1.25; }
}

/* Where the labels lie.

   The picture keeps clear of them by the numbers in src/scene/labels.stet, which are named below.
   A tablet's layout comes first. One block changes it for a wide window, and one for a phone, and
   no window is both. */

.welcome {
  position: absolute;
  top: 3%;
  left: 50%;
  translate: -50%;
}

/* The tally, the dare and any warning hang in the sky, between the girls' faces. */
.overhead {
  position: absolute;
  inset: 8px min(26vh, 29vw) auto;
  display: grid;
  place-items: start center;
  gap: 8px 12px;
  pointer-events: none;
}

/* This stops short of the tools, and is within `bottom_labels_height`. */
.situation {
  position: absolute;
  bottom: 12px;
  left: 12px;
  max-width: calc(100% - 350px);
}

/* These stand on the situation. They're placed in the window, so the border is added. */
.toasts {
  --toasts-inset: auto auto calc(var(--hem) + 4.2rem) calc(var(--selvedge) + 12px);
  width: max-content;
}

/* These are beside Hop, and within `tools_height`. */
.tools {
  position: absolute;
  right: 112px;
  bottom: 12px;
  display: flex;
  gap: 8px;
}

/* "Now!" stands on Hop, and both are within `buttons_corner`. */
.field .hop {
  position: absolute;
  right: 12px;
  bottom: 12px;
  width: 86px;
  height: 86px;
}

.field .call {
  position: absolute;
  right: 16px;
  bottom: 104px;
  width: 78px;
  height: 44px;
  min-height: 0;
}

/* A wide window. The dare goes to one side, since a goat that hops from a crag nearly reaches the
   tally. */
@media (min-width: 701px) and (min-aspect-ratio: 3 / 2) {
  .overhead { grid-template-columns: minmax(0, 1fr) auto minmax(13rem, 1fr); }
  .overhead .warning { grid-area: 1 / 1; justify-self: end; }
  .tally { grid-area: 1 / 2; }
  .overhead .dare { grid-area: 1 / 3; justify-self: start; }

  /* If it's short too, the goat would reach the tally, so that goes to the other side. The
     situation stops short of the pointer. */
  @media (min-aspect-ratio: 2 / 1) and (max-height: 520px) {
    .overhead { grid-template: auto 1fr / minmax(0, 1fr) 38vh minmax(13rem, 1fr); }
    .tally { grid-area: 1 / 1; justify-self: end; }
    .overhead .warning { grid-area: 2 / 1; font-size: 0.625rem; line-height: 1.15; }
    .overhead .dare { grid-row: span 2; }
    .situation { max-width: calc(50% - 40vh); }
  }
}

/* A phone, as in `is_upright_phone`. The tally and the tools take the top corners, so the situation
   has only to stop short of Hop. */
@media (max-width: 700px) {
  .tally { justify-self: start; }
  .tools { inset: 8px 10px auto auto; }
  .situation { max-width: calc(100% - 122px); }
  .welcome { top: auto; bottom: 8px; }

  /* Held sideways, it has the dare between the tally and the tools. */
  @media (orientation: landscape) {
    .overhead { inset-inline: 8px 140px; grid-template-columns: auto 1fr; }
    .overhead .warning { grid-column: 1 / -1; }
  }

  /* Held upright, it has the dare below them, down to `phone_card_bottom`. The first row is as high
     as the tools are on a touch screen. The situation is within `phone_situation_height`. */
  @media (orientation: portrait) {
    .overhead { inset: 4px 8px auto; grid-template-rows: minmax(44px, auto); gap: 4px; }
    .tools { top: 4px; }
    .tally { gap: 1px; padding-block: 1px; line-height: 1; }
    .overhead .motif { width: 2.6em; }
    .overhead .dare { justify-self: stretch; padding-block: 1px; line-height: 1.15; }
    .overhead .warning { position: absolute; top: 24vh; font-size: 0.625rem; line-height: 1.1; }
    .field :is(.call, .hop) { right: 8px; }

    /* Three toasts fit in the sky, from 4 pixels below the card down to a hopping goat. */
    .toasts { --toasts-inset: calc(var(--hem) + 102px) 0 auto; margin-inline: auto; }
    .toast { margin-inline: auto; font-size: 0.625rem; }

    /* If it's short, a warning fits only beside the walker, between a face and the pointer. */
    @media (max-height: 690px) {
      .overhead .warning { top: 162px; left: 0; width: 76px; padding-inline: 1px; border-radius: 8px; }
    }
  }
}

/* The chant. Its letters shrink as a verse grows, but only to 10px, at which its lines take
   --pixels. After that they wrap, and a hem grows in over the edge of the picture, by no more rows
   than src/rules/hems.stet gives it. */
.hem {
  --dye: var(--gold);
  --stripe: var(--madder);
  --room: 100vw;
  --largest: calc(var(--selvedge) * 0.5);
  --trimmings: 0.4;
  --ems: max(var(--lines) * 9.4 + 7, var(--pixels) / 10 + var(--lines) * var(--trimmings));
  --fitted: min(var(--largest), var(--room) / var(--ems));
  --thickness: var(--selvedge);
  display: flex;
  flex-wrap: wrap;
  place-content: center space-evenly;
  min-block-size: var(--thickness);
  block-size: max-content;
  pointer-events: none;
  margin: 0;
  padding: 0;
  list-style: none;
  background:
    radial-gradient(circle closest-side, var(--dye) 22%, var(--night) 26% 42%, var(--stripe) 46% 66%, transparent 70%)
    center / var(--selvedge) var(--selvedge) repeat-x;
  color: var(--dye);
  font-size: max(10px, var(--fitted));
  font-weight: 800;
  line-height: 1;
  white-space: nowrap;
}

.hem.back { --dye: var(--cream); --stripe: var(--cobalt); }
.hem.right { grid-area: right; justify-self: end; writing-mode: vertical-rl; }
.hem.left { grid-area: left; justify-self: start; writing-mode: vertical-lr; flex-direction: row-reverse; }
.hem.left li { rotate: 180deg; }

.hem.top {
  --thickness: var(--hem);
  --largest: calc(var(--hem) * 0.44);
  grid-area: top;
  padding-bottom: 3px;
}

.hem.bottom {
  --thickness: calc(var(--hem) * 0.75);
  --largest: calc(var(--hem) * 0.33);
  grid-area: bottom;
  align-self: end;
}

.hem.left,
.hem.right {
  --room: calc(100dvh - 2 * var(--hem));
  padding-block-end: 3px;
  background-repeat: repeat-y;
}

.hem li {
  display: flex;
  align-items: center;
  gap: 0.35em;
  z-index: 1;
  block-size: 1.75em;
  margin: 0;
  padding-inline: min(0.5em, 1em - 7px);
  border-radius: 1em;
  background: var(--night);
  box-shadow: inset 0 0 0 1.5px var(--stripe);
}

/* At the smallest size there's little room round the letters, so that two rows fit. */
.hem.crowded li {
  block-size: min(1.75em, 11px + 4 * (1em - 10px));
  box-shadow: inset 0 0 0 min(1.5px, 1em - 10px) var(--stripe);
}

.hem:is(.left, .right) li {
  block-size: min(1.45em, 11px + 4 * (1em - 10px));
  box-shadow: none;
}

.hem li.sung {
  background: var(--dye);
  color: var(--night);
}

.hem canvas {
  display: none;
  width: 1.65em;
  height: 1.65em;
}

@media (min-aspect-ratio: 3 / 2) and (min-width: 760px) {
  .hem:is(.top, .bottom):not(.crowded) { --trimmings: 4.4; }
  .hem:is(.top, .bottom):not(.crowded) canvas { display: block; }
}

.book {
  width: min(72rem, 96vw);
  max-width: none;
}

dialog {
  border: 3px solid var(--ink);
  background: var(--cream);
  color: var(--ink);
}

.book :is(header, footer) {
  display: flex;
  align-items: center;
  justify-content: space-between;
  gap: 1rem;
}

.book h2 {
  font-size: 1.6rem;
  text-shadow: 2px 2px 0 var(--gold);
}

.book p {
  margin: 0;
}

.book button {
  flex: none;
}

.open-dare {
  display: flex;
  flex-wrap: wrap;
  align-items: center;
  gap: 0.8rem;
}

.ribbons {
  flex: none;
  max-height: min(14rem, 45vh);
  overflow-y: auto;
}

/* A row has twelve, which a narrow book folds in two or three. */
.ribbons ul {
  display: grid;
  grid-template-columns: repeat(12, minmax(0, 1fr));
  gap: 6px;
  margin: 0;
  padding: 0 0 6px;
  list-style: none;
}

@media (max-width: 760px) {
  .ribbons ul { grid-template-columns: repeat(6, minmax(0, 1fr)); }
}

@media (max-width: 440px) {
  .ribbons ul { grid-template-columns: repeat(4, minmax(0, 1fr)); }
}

.ribbon {
  display: grid;
  justify-items: center;
  margin: 0;
  padding: 6px 0 14px;
  border-inline: 3px solid var(--gold);
  background: var(--madder);
  color: var(--cream);
  font-size: 0.85rem;
  font-weight: 800;
  clip-path: polygon(0 0, 100% 0, 100% 100%, 50% calc(100% - 12px), 0 100%);
}

.ribbon .motif {
  outline: 2px solid var(--cream);
}

.families {
  display: grid;
  grid-template-columns: repeat(auto-fill, minmax(min(19rem, 100%), 1fr));
  gap: 0.8rem;
}

.families ol {
  display: grid;
  grid-template-columns: repeat(4, minmax(0, 1fr));
  gap: 6px;
  margin: 0;
  padding: 8px 8px 4px;
  border-radius: 10px;
  background: var(--sand);
  list-style: none;
  text-align: center;
  font-size: 0.8rem;
  font-weight: 700;
}

.families li {
  margin: 0;
}

.families :is(canvas, .blank) {
  display: grid;
  place-items: center;
  width: 100%;
  aspect-ratio: 3 / 2;
  border: 2px solid var(--ink);
  border-radius: 6px;
}

.families .blank {
  margin-bottom: 1lh;
  border-style: dashed;
  opacity: 0.5;
}
