@import "stet/look";
@palette { color: #e0a458; gray: warm }

:root {
  --font-heading: "Iowan Old Style", Palatino, Georgia, serif;
  --cream: #f8f1e4;
  --caramel: #d9994d;
  --panel: #271b14;
  --faint: #c4b2a0;
  --her-ink: #ff9d8c;
  --model-ink: #6fd0d6;

  /* A cup is two thirds of its picture, so it's never under 120 px across. The page scrolls instead. */
  --least-picture: 184px;

  /* The height that a station keeps for its text: its title, its last ten scores and its figures. */
  --text-height: 6rem;
  --least-station: calc(var(--least-picture) + var(--text-height));

  /* The part of that which is kept for the last ten scores, even when there are none. */
  --scores-height: 1.1rem;
}

body { background: #17100c; }

main {
  display: grid;
  grid-template: auto minmax(var(--least-station), 1fr) auto auto / repeat(2, minmax(0, 1fr));
  gap: 0.6rem;
  min-height: 100svh;
  padding: 0.6rem;
  color: var(--cream);
}

main > header { grid-column: 1 / -1; display: flex; align-items: center; gap: 1rem; padding-inline: 0.4rem; }
h1 { margin: 0 auto 0 0; font-size: 1.45rem; white-space: nowrap; }
main > header label { flex: none; margin: 0; font-size: 0.85rem; }
.milk { display: flex; align-items: center; gap: 0.5em; white-space: nowrap; }
.milk input { flex: 1; width: 6.5rem; min-width: 0; height: 1.75rem; min-height: 0; margin: 0; }
.milk .amount { width: 3.2em; text-align: end; font-variant-numeric: tabular-nums; }
.how { display: flex; flex-wrap: wrap; gap: 0 1.4em; margin: 0 auto 0 0; padding: 0; list-style: none; font-size: 0.85rem; color: var(--faint); }
.how li { margin: 0; }
.how b { color: var(--cream); }
@media (pointer: coarse) { .for-mouse { display: none; } }
@media not (pointer: coarse) { .for-touch { display: none; } }

main > .alert { position: fixed; inset: 45% 0 auto; width: fit-content; margin: auto; background: var(--panel); }

/* A station is one cup, with its figures under it. Both keep room for the last ten scores, so that
   the cups are level and never move. */
.station {
  display: grid;
  grid-template: "title title" auto "recent recent" minmax(var(--scores-height), auto) "side view" minmax(0, 1fr) "figures figures" auto / auto minmax(0, 1fr);
  overflow: hidden;
  container-type: size;
  border-radius: 0.8rem;
  background: var(--panel);
  user-select: none;
}

.station > header { grid-area: title; display: flex; align-items: center; min-height: 2.3rem; padding: 0 0.3rem 0 0.9rem; }
.station > header button { flex: none; max-height: 2.3rem; min-height: 0; }
.station hgroup { display: flex; flex: 1; align-items: center; gap: 0.8rem; margin: 0; }
.station h2 { margin: 0; font-size: 1.1rem; white-space: nowrap; color: var(--caramel); }
.station hgroup p { margin: 0; font-size: 0.92rem; line-height: 1.2; color: var(--cream); }
.likeness { font-size: max(0.85em, 0.65rem); color: var(--faint); }

.cup { grid-area: view; width: 100%; height: 100%; }
.hers .cup { cursor: crosshair; touch-action: none; outline-offset: -3px; }

/* The model's marks are wider and go underneath, so both show even where they coincide. */
.marks { grid-area: view; z-index: 1; width: 100%; height: 100%; fill: none; stroke-linecap: round; stroke-linejoin: round; pointer-events: none; filter: drop-shadow(0 0 1px #fff) drop-shadow(0 0 1px #fff); }
.model-marks { --ink: #0b8790; stroke: var(--ink); stroke-width: 44; }
.her-marks { --ink: #d11f1f; stroke: var(--ink); stroke-width: 20; }
.marks .hold { stroke-width: 14; }
.marks .dot { fill: var(--ink); stroke: none; }
.marks text { fill: var(--ink); stroke: #fff; stroke-width: 30; paint-order: stroke; font: 700 190px var(--font-sans); text-anchor: middle; dominant-baseline: central; }

/* It's as large as the height between the station's text allows, while leaving the cup most of the
   width. */
.side-view { grid-area: side; align-self: end; width: min(39cqw, 0.8 * (100cqh - var(--text-height)), 100cqw - var(--least-picture)); aspect-ratio: 4 / 5; }

.station > footer { grid-area: figures; }
.bar { display: flex; height: 0.45rem; }
.bar span { background: var(--tint); }
.in-pitcher { --tint: #78828c; }
.below { --tint: var(--caramel); }
.on-top { --tint: var(--cream); }
.spilled { --tint: #e8604c; }

.station dl { display: grid; grid-template-columns: repeat(4, 1fr); gap: 0; margin: 0; padding: 0.4rem 0.9rem; font-size: 0.82rem; }
.station dl div { display: flex; gap: 0 0.4em; white-space: nowrap; }
.station dt { font: inherit; color: var(--faint); }
.station dt::before { content: ""; display: inline-block; width: 0.6em; height: 0.6em; margin-right: 0.4em; border-radius: 50%; background: var(--tint); }
.station dd { margin: 0; font-variant-numeric: tabular-nums; }

/* The card's size never depends on what it says, so the cups never move. */
.trainer {
  grid-column: 1 / -1;
  display: grid;
  grid-template: minmax(2.2rem, auto) 3.5rem / minmax(0, 1fr);
  padding: 0 0.4rem 0.4rem;
  border-radius: 0.8rem;
  background: var(--panel);
  contain: inline-size;
}

.trainer > p { display: flex; align-items: center; gap: 0.7rem; margin: 0; padding-inline: 0.5rem; font-size: 0.95rem; line-height: 1.15; color: var(--faint); }
.verdict { display: grid; flex: none; justify-items: center; }
.verdict small { font-size: 0.65rem; line-height: 1; }
.score { font: 700 1.4rem / 1 var(--font-heading); color: var(--caramel); }
.sentence { color: var(--cream); }
.trainer ul { display: grid; grid-template: minmax(0, 1fr) / repeat(4, minmax(0, 3fr)) minmax(0, 3.8fr) minmax(0, 4.6fr) minmax(0, 3.6fr); gap: 0.25rem; margin: 0; padding: 0; list-style: none; }
.trainer li { margin: 0; min-width: 0; }

.tile { display: grid; place-content: center start; gap: 0; width: 100%; height: 100%; padding: 0 0.5em; border-radius: 0.45rem; background: #33241a; font-size: 0.78rem; line-height: 1.3; text-align: start; white-space: nowrap; }
.tile.blank { align-content: start; padding-top: 0.3em; background: #2c1f17; color: var(--faint); white-space: normal; }
.tile.fails { background: #55231c; }
.tile.marked { box-shadow: inset 0 0 0 1px var(--caramel); }
button.tile { outline-offset: -2px; }
.tile small { display: inline-block; width: 2.9em; font-size: 0.92em; }
.check { display: flex; align-items: center; gap: 0.25em; }
.check svg { display: block; width: 1.05em; height: 1.05em; stroke-width: 3.5; color: #8fd68a; }
.fails .check svg { color: #ff8a75; }
.her-figure small { color: var(--her-ink); }
.model-figure small { color: var(--model-ink); }

.shelf { grid-column: 1 / -1; display: flex; align-items: center; gap: 0.3rem; overflow-x: auto; scrollbar-width: thin; }
.shelf h2 { margin: 0 0.2rem; font: 600 0.65rem var(--font-sans); letter-spacing: 0.12em; text-transform: uppercase; color: var(--faint); writing-mode: vertical-rl; rotate: 180deg; }
.exhibit + h2 { margin-left: 1.2rem; }
.shelf p { flex: 0 0 16rem; margin: 0 0.5rem; font-size: 0.82rem; color: var(--faint); }
.shelf p.problem { flex: 0 0 7rem; color: #f0917f; }
.shelf button { --glaze: #43888c; display: grid; grid-area: 1 / 1; justify-items: center; gap: 0.2rem; width: 100%; padding: 0.5rem 0.7rem 0.95rem; border-radius: 0.7rem; font-size: 0.75rem; outline-offset: -2px; }
.shelf button.own { --glaze: #b23d33; }
.shelf button:hover { background: var(--panel); }
.shelf button[aria-pressed="true"] { background: #4a3323; }

/* Scores lie over the button, in room that's always kept for them, so the shelf never grows taller. */
.exhibit { display: grid; flex: none; }
.exhibit small { grid-area: 1 / 1; z-index: 1; place-self: end center; padding: 0 0.35em 0.2em; font-size: 0.68rem; line-height: 1.2; color: var(--faint); white-space: nowrap; pointer-events: none; }
.exhibit .tag { align-self: start; padding: 0.05em 0.45em; border-radius: 1em; background: #78828c; color: #17100c; font-weight: 700; }
.exhibit .learned { background: #8fd68a; }

.recent { grid-area: recent; display: flex; gap: 0.6em; padding-inline: 0.9rem; font-size: 0.8rem; line-height: 1.3; color: var(--faint); white-space: nowrap; }
.recent ol { display: flex; flex-wrap: wrap; gap: 0 0.45em; margin: 0; padding: 0; list-style: none; font-weight: 700; color: var(--cream); }
.recent li { display: flex; align-items: center; margin: 0; }
.recent .top { color: #8fd68a; }
.recent svg { display: block; width: 0.95em; height: 0.95em; color: var(--faint); }

.small-cup { width: 3.6rem; height: 3.6rem; border: 2px solid var(--cream); border-radius: 50%; background: radial-gradient(#a86a35 45%, #77421f 72%); box-shadow: 0 0 0 3px var(--glaze); }
.small-cup canvas { display: block; width: 100%; height: 100%; }

/* ## Windows of other sizes

   The rules above are for a large, wide window. Each section below makes one choice, and a window
   matches at most one of its queries. If it matches none, it keeps the rules above. No query undoes
   another, so their order doesn't matter. src/layout.tests names the same sizes.

   1. Where the cups and the card go

      Layout    Window                               Cups                    Card
      low       49.5rem or wider, under 36rem high   side by side            beside them
      phone     tall, and under 30rem wide           hers below, and large   below, to scroll to
      stacked   otherwise tall, or under 35.5rem     hers below the replay   below them
      wide      any other                            side by side            below them */

/* Low */
@media (width >= 49.5rem) and (height < 36rem) {
  main { grid-template: auto minmax(var(--least-station), 1fr) auto / repeat(2, minmax(0, 1fr)) 16.5rem; }
  .trainer { grid-area: 2 / 3 / 4; grid-template-rows: minmax(4rem, auto) minmax(0, 1fr); }
  .trainer > p { font-size: 0.8rem; }
  .trainer ul { grid-template: repeat(4, minmax(0, 1fr)) / minmax(0, 4fr) minmax(0, 5fr); }
  .shelf { grid-column: 1 / 3; }
}

/* Phone. Her cup comes first, since a finger needs room, and the page scrolls to the checks and the
   shelf. The stations share --room, which is the height that leaves the card's sentence in sight. */
@media (aspect-ratio < 1) and (width < 30rem) {
  main {
    --room: calc(max(100svh, 40rem) - 10.5rem);
    grid-template: auto minmax(clamp(12rem, 0.38 * var(--room), 14rem), 1fr) min(70vw + 4rem, 0.62 * var(--room)) auto auto / minmax(0, 1fr);
  }

  .hers { --scores-height: 0rem; }
  .hers .side-view { width: clamp(22cqw, 100cqw - (100cqh - 4rem), 39cqw); }
}

/* Stacked. As on a phone, her cup needn't be level with the replay, so it keeps no room for scores. */
@media ((aspect-ratio < 1) and (width >= 30rem)) or ((aspect-ratio >= 1) and (width < 35.5rem)) {
  main { grid-template: auto minmax(12rem, 2fr) minmax(calc(var(--least-station) - var(--scores-height)), 2.8fr) auto auto / minmax(0, 1fr); }
  .hers { --scores-height: 0rem; }
}

/* 2. How many rows the checks take when the card is below the cups: one, two or three. Stroke,
      Place and Balance come last, and have the longest figures. */

@media (24rem <= width < 44rem) {
  .trainer { grid-template-rows: minmax(2.3rem, auto) 5.7rem; }
  .trainer ul { grid-template: repeat(2, minmax(0, 1fr)) / repeat(24, minmax(0, 1fr)); }
  .trainer li:nth-child(-n + 4) { grid-column: span 6; }
  .trainer li:nth-child(5) { grid-column: span 8; }
  .trainer li:nth-child(6) { grid-column: span 9; }
  .trainer li:nth-child(7) { grid-column: span 7; }
}

@media (width < 24rem) {
  .trainer { grid-template-rows: minmax(3rem, auto) 8.7rem; }
  .trainer ul { grid-template: repeat(3, minmax(0, 1fr)) / repeat(6, minmax(0, 1fr)); }
  .trainer li:nth-child(-n + 3) { grid-column: span 2; }
  .trainer li:nth-child(n + 4) { grid-column: span 3; }
}

/* 3. How small the checks' type is. In the widest windows it only shrinks beside the cups. */

@media (width < 44rem) { .tile { padding-inline: 0.3em; font-size: 0.7rem; line-height: 1.2; } }
@media (44rem <= width < 64rem) { .tile { padding-inline: 0.3em; font-size: 0.68rem; line-height: 1.15; } }
@media (width >= 64rem) and (30rem <= height < 36rem) { .tile { font-size: 0.68rem; } }
@media (width >= 64rem) and (height < 30rem) { .tile { padding-inline: 0.3em; font-size: 0.68rem; line-height: 1.2; } }

/* 4. How many rows the top of the page takes: one, two or three. */

/* The instructions go under the title and the controls. */
@media (width >= 35.5rem) and ((width < 48rem) or (aspect-ratio < 1)) {
  main > header { flex-wrap: wrap; gap: 0 0.7rem; }
  .how { order: 1; width: 100%; }
}

/* The title, the controls and the instructions each have a row. */
@media (width < 35.5rem) {
  main > header { flex-wrap: wrap; gap: 0 0.7rem; }
  h1 { width: 100%; }
  main > header .milk { flex: 1; min-width: 0; }
  .how { order: 1; width: 100%; }
}

/* 5. Whether the instructions shrink, as they do where a wide window is short of room. */

@media (width < 56rem) and (aspect-ratio >= 1) { .how { font-size: 0.72rem; line-height: 1.2; } }

/* 6. Whether the gaps, the title, the shelf and the card's sentence are compact. */

@media (width < 44rem) or (height < 30rem) {
  main { gap: 0.4rem; padding: 0.4rem; }
  h1 { font-size: 1.1rem; }
  .small-cup { width: 2.5rem; height: 2.5rem; }
  .shelf button { padding: 0.35rem 0.4rem 0.9rem; }
  .exhibit + h2 { margin-left: 0.3rem; }
  .exhibit small { font-size: 0.65rem; }
  .shelf p { flex: 1 0 5.5rem; font-size: 0.65rem; line-height: 1.2; margin: 0; }
  .trainer > p { font-size: 0.8rem; }
  .score { font-size: 1.2rem; }
}

/* 7. How a station sets its text. This goes by the station's own width, and not the window's. */

/* Smaller text leaves the side view more height. */
@container (22.25rem <= width < 33rem) {
  .station hgroup p { font-size: 0.8rem; }
  .station dl { display: flex; justify-content: space-between; padding: 0.2rem 0.5rem; font-size: clamp(0.625rem, 2.75cqw, 0.72rem); line-height: 1.25; }
  .side-view { --text-height: 5.2rem; }
}

/* Each figure goes under its label, which takes that height back. */
@container (width < 22.25rem) {
  .station > header { padding-left: 0.5rem; }
  .station > header button { max-width: 2.3rem; min-width: 0; }
  .station hgroup { gap: 0.4rem; }
  .station h2 { font-size: 0.9rem; }
  .station hgroup p { font-size: 0.68rem; line-height: 1.1; }
  .station dl { display: flex; justify-content: space-between; padding: 0.2rem 0.5rem; font-size: 0.66rem; line-height: 1.25; }
  .station dl div { flex-direction: column; }
  .recent { padding-inline: 0.5rem; font-size: 0.68rem; }
  .recent ol { column-gap: 0.3em; }
}
