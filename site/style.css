@import "stet/look";
@palette { color: #e0a458; gray: warm }

:root {
  --font-heading: "Iowan Old Style", Palatino, Georgia, serif;
  --cream: #f8f1e4;
  --caramel: #d9994d;
  --panel: #271b14;
}

body { background: #17100c; }

main {
  display: grid;
  grid-template: auto minmax(0, 1fr) auto / repeat(2, minmax(0, 1fr));
  gap: 0.6rem;
  height: 100dvh;
  padding: 0.6rem;
  color: var(--cream);
}

main > header { grid-column: 1 / -1; display: flex; align-items: center; gap: 1rem; padding-inline: 0.4rem; }
h1 { margin: 0 auto 0 0; font-size: 1.45rem; white-space: nowrap; }
main > header label { flex: none; margin: 0; font-size: 0.85rem; }
.how { display: flex; flex-wrap: wrap; gap: 0 1.4em; margin: 0 auto 0 0; padding: 0; list-style: none; font-size: 0.85rem; color: #c4b2a0; }
.how li { margin: 0; }
.how b { color: var(--cream); }
@media (pointer: coarse) { .for-mouse { display: none; } }
@media not (pointer: coarse) { .for-touch { display: none; } }

main > .alert { position: fixed; inset: 45% 0 auto; width: fit-content; margin: auto; background: var(--panel); }

/* A station is one cup, with its figures under it. */
.station {
  display: grid;
  grid-template: "title title" auto "side view" minmax(0, 1fr) "figures figures" auto / auto minmax(0, 1fr);
  overflow: hidden;
  container-type: size;
  border-radius: 0.8rem;
  background: var(--panel);
  user-select: none;
}

.station > header { grid-area: title; display: flex; align-items: center; height: 2.7rem; padding: 0 0.3rem 0 0.9rem; }
.station hgroup { display: flex; flex: 1; align-items: center; gap: 0.8rem; margin: 0; }
.station h2 { margin: 0; font-size: 1.1rem; white-space: nowrap; color: var(--caramel); }
.station hgroup p { margin: 0; font-size: 0.92rem; line-height: 1.2; color: var(--cream); }

.cup { grid-area: view; width: 100%; height: 100%; }
.hers .cup { cursor: crosshair; touch-action: none; outline-offset: -3px; }

/* It's as large as its height allows, while leaving the cup most of the width. */
.side-view { grid-area: side; align-self: end; width: min(39cqw, 0.8 * (100cqh - 5.3rem)); aspect-ratio: 4 / 5; }

.station > footer { grid-area: figures; }
.bar { display: flex; height: 0.45rem; }
.bar span { background: var(--tint); }
.in-pitcher { --tint: #78828c; }
.below { --tint: var(--caramel); }
.on-top { --tint: var(--cream); }
.spilled { --tint: #e8604c; }

.station dl { display: grid; grid-template-columns: repeat(4, 1fr); gap: 0; margin: 0; padding: 0.4rem 0.9rem; font-size: 0.82rem; }
.station dl div { display: flex; gap: 0 0.4em; white-space: nowrap; }
.station dt { font: inherit; color: #c4b2a0; }
.station dt::before { content: ""; display: inline-block; width: 0.6em; height: 0.6em; margin-right: 0.4em; border-radius: 50%; background: var(--tint); }
.station dd { margin: 0; font-variant-numeric: tabular-nums; }

.shelf { grid-column: 1 / -1; display: flex; align-items: center; gap: 0.3rem; overflow-x: auto; scrollbar-width: thin; }
.shelf h2 { margin: 0 0.2rem; font: 600 0.65rem var(--font-sans); letter-spacing: 0.12em; text-transform: uppercase; color: #c4b2a0; writing-mode: vertical-rl; rotate: 180deg; }
.shelf button + h2 { margin-left: 1.2rem; }
.shelf p { flex: 0 0 16rem; margin: 0 0.5rem; font-size: 0.82rem; color: #c4b2a0; }
.shelf p.problem { flex: 0 0 7rem; color: #f0917f; }
.shelf button { --glaze: #43888c; display: grid; flex: none; justify-items: center; gap: 0.3rem; width: auto; padding: 0.55rem 0.7rem 0.15rem; border-radius: 0.7rem; font-size: 0.75rem; outline-offset: -2px; }
.shelf button.own { --glaze: #b23d33; }
.shelf button:hover { background: var(--panel); }
.shelf button[aria-pressed="true"] { background: #4a3323; }

.small-cup { width: 3.6rem; height: 3.6rem; border: 2px solid var(--cream); border-radius: 50%; background: radial-gradient(#a86a35 45%, #77421f 72%); box-shadow: 0 0 0 3px var(--glaze); }
.small-cup canvas { display: block; width: 100%; height: 100%; }

@container (width < 33rem) {
  .station dl { padding-block: 0.2rem; font-size: 0.72rem; line-height: 1.25; }
  .station dl div { flex-direction: column; }
  .station hgroup p { font-size: 0.8rem; }
}

@media (width < 44rem) or (height < 30rem) {
  main { gap: 0.4rem; padding: 0.4rem; }
  h1 { font-size: 1.1rem; }
  .small-cup { width: 2.5rem; height: 2.5rem; }
  .shelf button { padding: 0.35rem 0.4rem 0; }
  .shelf button + h2 { margin-left: 0.3rem; }
  .shelf p { flex: 1 0 5.5rem; font-size: 0.65rem; line-height: 1.2; margin: 0; }
  .station > header { height: 2.3rem; }
}

/* In a tall window the replay goes above her cup, and is smaller. */
@media (aspect-ratio < 1) {
  main { grid-template: auto minmax(0, 2fr) minmax(0, 3fr) auto / minmax(0, 1fr); }
  main > header { flex-wrap: wrap; gap: 0 0.7rem; }
  .how { order: 1; width: 100%; }
}
