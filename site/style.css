@import "stet/look";

@palette { color: #8b5cf6; gray: cool }

:root { --charge: #4fd8e0; --toughness: #f0ad55; --flash: #bd9bff; --dim: #929bb5; }

html, body { height: 100%; margin: 0; overflow: hidden; background: black; }

main {
  display: grid;
  grid-template: auto minmax(0, 1fr) auto auto / minmax(0, 1fr);
  height: 100dvh;
  background: black;
  user-select: none;
}

.stage { position: relative; overflow: hidden; }
canvas { display: block; width: 100%; height: 100%; touch-action: none; cursor: crosshair; }

/* The keyboard's cursor shows that the slab has the focus. */
canvas:focus-visible { outline: none; }
canvas:not(:focus-visible) ~ * { display: none; }
.stage > :not(canvas) { position: absolute; pointer-events: none; }
.cursor { width: 14px; height: 14px; translate: -50% -50%; border: 2px solid white; border-radius: 50%; box-shadow: 0 0 0 2px black; }
#keys-hint { inset: 0 1rem auto; max-width: none; margin: 0; text-align: center; font-size: 0.8rem; color: var(--dim); }

main > header {
  display: flex;
  flex-wrap: wrap;
  align-items: center;
  justify-content: space-between;
  gap: 0.4rem 2rem;
  width: min(100%, 72rem);
  margin: 0 auto;
  padding: 0.9rem 1rem 0;
}

h1 { margin: 0; font: 400 1.65rem/1.2 Georgia, "Times New Roman", serif; color: #e4e6ff; }

/* The ledger reads as a sum: in the slab + drained = painted. */
.ledger { flex: 0 1 27rem; }
.ledger dl { display: grid; grid-template-columns: repeat(3, 1fr); gap: 0; margin: 0 0 0.3rem; }
.ledger dl > div { position: relative; text-align: center; }
.ledger dl > div::before { position: absolute; left: -0.3em; bottom: 0; color: var(--dim); }
.ledger dl > .drained::before { content: "+"; }
.ledger dl > .painted::before { content: "="; }
.ledger dt { font-size: 0.7rem; letter-spacing: 0.08em; text-transform: uppercase; color: var(--dim); }
.ledger dd { margin: 0; color: inherit; font-variant-numeric: tabular-nums; white-space: nowrap; }
.ledger .left { color: var(--charge); }
.ledger .drained { color: var(--flash); }
.bar { display: flex; height: 3px; overflow: hidden; border-radius: 2px; background: #171b29; }
.bar > span { background: currentColor; }

/* A long caption rises into the room under the slab, so the slab never shifts while it's traced. */
.caption {
  position: relative;
  display: grid;
  grid-template-rows: minmax(min-content, 100%);
  align-content: end;
  place-items: center;
  height: 1.5em;
  max-width: none;
  margin: 0 1rem;
  text-align: center;
  color: #c3c9df;
  text-shadow: 0 0 4px black;
  pointer-events: none;
}

main > footer {
  display: flex;
  flex-wrap: wrap;
  align-items: center;
  justify-content: center;
  gap: 0.5rem;
  padding: 0.7rem 0.5rem 1rem;
}

footer input[type="range"] { width: 6rem; margin: 0 0.5rem; }
footer .charge svg { color: var(--charge); }
footer .trace svg { color: #ffe08a; }
footer .toughness svg { color: var(--toughness); }
main > footer:focus-visible { outline: none; }

/* The label has a width of its own, so the slider holds still as its numbers change. */
.timeline, .transport, .exits { display: flex; align-items: center; gap: inherit; }
.timeline { flex: 1 1 22rem; max-width: 44rem; min-height: 2rem; }
.timeline > span { flex: 0 0 17em; text-align: center; font-variant-numeric: tabular-nums; white-space: nowrap; }
footer .timeline input[type="range"] { flex: 1; }
.transport .name { position: absolute; width: 1px; height: 1px; overflow: hidden; clip-path: inset(50%); }

.placard { width: min(36rem, 100vw - 2rem); user-select: text; }
.placard h2:focus-visible { outline: none; }
.placard p { color: inherit; }
.placard .shortcuts { display: block; columns: 9rem; column-gap: 2rem; }

/* From here up the controls keep to one row, so the slab stays put as a replay opens and closes.
   Only the sliders give way, and a timeline that's short of room goes under its label. */
@media (min-width: 48rem) {
  main > footer { flex-wrap: nowrap; }
  main > footer > :not(input, .timeline) { flex: none; }
  footer input[type="range"] { min-width: 0; }
  .timeline { position: relative; container-type: inline-size; }

  @container (max-width: 24em) {
    .timeline > span { position: absolute; inset: -0.4rem 0 auto; font-size: 0.75rem; line-height: 1; }
    .timeline > input { translate: 0 0.3rem; }
  }
}

/* On a small screen the slab gets the room, and the lesser buttons keep only their icons. A touch
   screen's buttons are larger, so it runs short of room sooner. */
@media (max-width: 79rem), (pointer: coarse) and (max-width: 90rem) {
  footer .ghost .name { position: absolute; width: 1px; height: 1px; overflow: hidden; clip-path: inset(50%); }
}

@media (max-width: 57rem), (pointer: coarse) and (max-width: 64rem) {
  main > footer { gap: 0.3rem; }
  footer input[type="range"] { width: 4.5rem; margin: 0 0.15rem; }
  footer .ghost { padding-inline: 0.45rem; }
}

/* Last of all, the tools shorten to their icons too. */
@media (max-width: 49rem), (pointer: coarse) and (max-width: 54rem) {
  footer .segmented .name { position: absolute; width: 1px; height: 1px; overflow: hidden; clip-path: inset(50%); }
  footer .segmented button { min-width: 2.5rem; }
}

@media (max-width: 44rem), (max-height: 30rem) {
  main { font-size: 0.8rem; }
  main > header { padding-top: 0.4rem; }
  main > footer { padding: 0.3rem 0.3rem 0.5rem; }
  h1 { font-size: 1.15rem; }
}

@media (max-width: 44rem) {
  main > header { justify-content: center; }
  .caption { height: 3em; }
}

@media (max-width: 32rem) {
  .transport { flex-basis: 100%; }
  .transport button { flex: 1; }
}
