@import "stet/look";

@palette { color: #e8b03c; gray: warm }

:root {
  --soot: #1a1418;
  --chalk: #f3e7c9;
  --faded: #b3a184;
  --ochre: #e8b03c;
  --madder: #a3322a;
  --water: #7fe3ea;
  --font-sans: "Iowan Old Style", "Palatino Linotype", Palatino, Georgia, "Liberation Serif", serif;
  --font-size: 1.0625rem;
  --radius: 2px;
  --grain:
    repeating-linear-gradient(179.4deg, #0000 0 5px, #0000000d 6px 7px, #0000 8px 13px),
    repeating-linear-gradient(180.5deg, #0000 0 7px, #ffffff08 8px 11px, #0000 12px 23px);
  --planks: repeating-linear-gradient(#0000 0 88px, #0004 88px 90px), var(--grain);
}

body { background: var(--planks), #211713 }

/* The picture is twice as wide as it's tall, and as large as the bars above and below allow. */
main {
  display: grid;
  grid-template-columns: minmax(0, 1fr);
  align-content: center;
  width: min(100%, max(200dvh - 20rem, 44rem));
  min-height: 100dvh;
  margin-inline: auto;
  background: none;
  color: var(--chalk);
  outline: none;
}

header { display: flex; align-items: center; gap: 0.5rem 1rem; min-height: 3.5rem; padding: 0 1rem; container: bar / inline-size }
h1 { flex: 1; margin: 0; color: var(--ochre); font-size: 1.9rem; container: title / inline-size }
.lettering { display: block; max-width: 100%; height: 1em; fill: currentColor }

/* The title gets the room that the docket leaves, and isn't drawn if that's too little to read it in. */
@container title (width < 10rem) {
  .lettering { display: none }
}

.docket, nav { display: flex; align-items: center; gap: 0.3rem }
nav { margin-inline-end: 0.6rem }
.tonight { color: var(--ochre) }

.trial {
  position: relative;
  width: 2.4rem;
  padding: 0;
  border: 1px solid #0c0708;
  background: var(--grain), #4b3628;
  color: var(--chalk);
  font-weight: bold;
  rotate: -2deg;
}

.trial:nth-child(even) { rotate: 1.5deg }
.trial.acquitted, .trial.unanimous { background: var(--grain), var(--ochre); color: var(--soot) }
.trial.unanimous::after { content: "★"; position: absolute; top: -0.1rem; right: 0; color: var(--madder); font-size: 0.8rem }
.trial[aria-current="true"] { box-shadow: 0 0 0 2px var(--chalk) }

/* In a narrow bar the docket closes up, to leave room for the title. A stacked header isn't a bar. */
@container bar (width < 58rem) {
  .docket .ghost:not(.icon) { gap: 0.25rem; padding-inline: 0.2rem }
  .trial { width: 2rem }
}

.stage { position: relative; container-type: inline-size }

canvas {
  display: block;
  width: 100%;
  box-shadow: 0 0 0 2px #0c0708, 0 6px 24px #000a;
}

canvas, #button {
  cursor: pointer;
  touch-action: none;
  user-select: none;
  -webkit-user-select: none;
  -webkit-touch-callout: none;
  -webkit-tap-highlight-color: transparent;
}

/* It hangs from the foot of the gold post, and lets a press through to the picture. */
.banner {
  position: absolute;
  inset: 94.5% 0 auto;
  display: none;
  margin: 0 auto;
  background: var(--grain), var(--ochre);
  color: var(--soot);
  font-size: 0.875rem;
  font-weight: bold;
  line-height: 1.25rem;
  text-align: center;
  pointer-events: none;
}

footer {
  display: flex;
  align-items: center;
  gap: 1.5rem;
  min-height: 6rem;
  padding: 0 1rem;
}

.tally { display: flex; gap: 1.1rem; margin: 0; text-align: center; white-space: nowrap }
.tally dt { color: var(--faded); font-size: 0.75rem; letter-spacing: 0.08em; text-transform: uppercase }
.tally dd { margin: 0; font-size: 1.6rem; font-variant-numeric: lining-nums tabular-nums; line-height: 1.1 }
.tally .water { width: 3.6rem; color: var(--water) }

#button {
  flex: none;
  width: 14rem;
  height: 3.8rem;
  border: 2px solid var(--soot);
  background: var(--grain), var(--madder);
  box-shadow: inset 0 0 0 4px var(--madder), inset 0 0 0 6px var(--ochre), 0 4px 0 #0c0708;
  color: var(--chalk);
  font-size: 1.25rem;
  font-weight: bold;
  rotate: -1deg;
}

#button[aria-pressed="true"] {
  background: var(--grain), var(--water);
  box-shadow: inset 0 0 0 4px var(--water), inset 0 0 0 6px var(--soot);
  color: var(--soot);
  translate: 0 3px;
}

/* Only the last two lines of the speech show here. */
.caption { display: flex; flex: 1; flex-direction: column; justify-content: end; line-height: 1.4 }
.caption:has(.transcript) { max-height: 2.8em; overflow: hidden }
.caption p { margin: 0 }
.transcript { color: var(--faded); font-style: italic }
.prompt { color: var(--faded); text-align: right }
mark { padding: 0; background: none; color: var(--water) }

/* This is the paint that every board has. Its place and its size are given below, for each kind. */
.board {
  --faded: #6b573f;
  --water: #075a70;
  display: grid;
  border: 2px solid var(--soot);
  background: url(/flakes.svg) 0 0 / 100% 100%, var(--grain), #e9dab4;
  box-shadow: inset 0 0 3em #8a5a2a55, 0 0.5em 1.5em #000a;
  outline: 0.16em solid #a3322ab0;
  outline-offset: -0.75em;
  color: var(--soot);
  text-align: center;
}

.board > * { margin: 0 }
.board h2 { color: var(--madder) }
.board .lettering { margin-inline: auto; stroke: currentColor }

@media (prefers-reduced-motion: no-preference) {
  .board { transition: opacity 0.4s, scale 0.4s }
  @starting-style { .board { opacity: 0; scale: 0.96 } }
}

/* A charge or a verdict stands in the street, under the signs, and is scaled with the picture. */
.stage .board {
  position: absolute;
  top: 62%;
  left: 15%;
  gap: 0.6em;
  width: 60%;
  padding: 1.4em 2.4em;
  font-size: 1.4cqw;
  line-height: 1.35;
  translate: 0 -50%;
  rotate: -0.6deg;
}

.stage .charge { top: 98%; translate: 0 -100% }
.stage h2 { font-size: 2.9em }
.board h2.won, .board b { color: var(--water) }
.board .lead { font-size: 1.2em; font-weight: bold; text-wrap: balance }
.board .transcript { font-size: 0.92em }
.board mark { background: #55d6e055 }
.terms, .lost { display: flex; flex-wrap: wrap; justify-content: center; column-gap: 1.6em }
.lost { padding: 0; color: var(--madder); font-size: 0.92em; font-weight: bold; list-style: none }
.lost li { margin: 0 }
.unsaved { background: var(--madder); color: var(--chalk); font-size: max(1em, 0.75rem); line-height: 1.2 }
.small-print { color: var(--faded); font-size: 0.8em; letter-spacing: 0.1em; text-transform: uppercase }

/* The calendar hangs in the middle of the window and is scaled with it, so it never has to be scrolled. */
.calendar {
  position: fixed;
  inset: 0;
  gap: 0.5em;
  width: 46em;
  max-width: calc(100% - 0.5rem);
  height: fit-content;
  max-height: calc(100% - 0.5rem);
  margin: auto;
  padding: 1.3em;
  font-size: clamp(0.75rem, min(2vw, 3.7vh), 1.15rem);
  line-height: 1.15;
}

.calendar h2 { padding-block: 0.15em; font-size: 1.9em }
.calendar button { color: inherit; text-align: center }
.calendar button:focus-visible { outline: 3px solid var(--water); outline-offset: 0 }
.close { position: absolute; top: 0.8em; right: 0.8em; display: grid; place-items: center; width: 3.2em; height: 3.2em }
.nights { display: grid; grid-template-columns: repeat(10, 1fr); gap: 0.25em }

.night {
  position: relative;
  display: grid;
  gap: 0;
  padding: 0.7em 0 0.5em;
  border: 1px solid #54351f80;
  background: var(--grain), #f3e7c9c0;
  white-space: nowrap;
}

.night strong { color: var(--madder); font-size: 1.5em; font-variant-numeric: lining-nums }
.night:hover { border-color: var(--madder) }
.night[aria-current="true"] { box-shadow: inset 0 0 0 2px var(--soot) }
.night.acquitted, .night.unanimous { background: var(--grain), var(--ochre) }
.night::after { position: absolute; top: 0.05em; right: 0.15em }
.night.acquitted::after { content: "✓" }
.night.unanimous::after { content: "★"; color: var(--madder) }

/* In any upright window, or a very small one, the nights are in rows of five. */
@media (orientation: portrait), (width <= 35rem) {
  .calendar { width: 26em; font-size: clamp(0.75rem, min(3.75vw, 2.3vh), 1.15rem) }
  .nights { grid-template-columns: repeat(5, 1fr) }
}

/*
Every window gets just one of four layouts. The rules above are the wide one, and each query below
turns that into another. A rem is usually 16 pixels.

  Layout    Its windows                                                         Such as
  stacked   upright and up to 56rem wide, or any that's up to 35rem wide        390 by 664
  short     sideways, over 35rem wide, and up to 38rem tall                     844 by 390
  narrow    sideways, over 38rem tall, and up to 62rem wide                     900 by 664
  wide      all the rest                                                        1280 by 720

The calendar goes by its own query, above.
*/

/* Stacked: the board goes under the picture, and the button under the thumb. */
@media (orientation: portrait) and (width <= 56rem), (width <= 35rem) {
  main { grid-template-rows: auto auto 1fr }
  header { flex-direction: column; padding: 0.7rem 0.5rem 0.4rem; container: none }
  h1 { flex: none; width: 100%; font-size: 1.6rem }
  h1 .lettering { margin-inline: auto }
  .docket { flex-wrap: wrap; justify-content: center }
  nav { margin: 0 }
  .docket .ghost:not(.icon) { gap: 0.2rem; padding-inline: 1vw; font-size: min(4vw, 1em) }
  .stage .board { position: static; width: auto; margin: 0.9rem 0.7rem 0; padding-inline: 1.6em; font-size: 0.9rem; translate: none }
  .stage h2 { font-size: 2.1em }
  .banner { display: block }
  footer { flex-direction: column; gap: 0.7rem; padding: 0.9rem 1rem 1.2rem; text-align: center }
  .caption { flex: none }
  .prompt { display: none }
  #button { width: 100%; height: 5rem; margin-top: auto }

  /* With the height for it, the button stays put when a board scrolls, and a speech fits above it. */
  @media (orientation: portrait) and (height >= 30rem) {
    canvas, .banner { max-width: 80dvh; margin-inline: auto }
    footer { --button-height: min(5rem, 11dvh); padding-bottom: calc(var(--button-height) + 1.9rem) }
    .caption { font-size: clamp(0.8rem, 2.4dvh, 1em) }
    #button { position: fixed; bottom: 1.2rem; width: calc(100% - 2rem); height: var(--button-height) }
  }
}

/* Short: the bars shrink, to leave the height to the picture. */
@media (orientation: landscape) and (width > 35rem) and (height <= 38rem) {
  main { width: 100%; font-size: 0.8rem }
  .stage { width: min(100%, 200dvh - 11.5rem); margin-inline: auto }
  header { min-height: 2.4rem }
  h1 { font-size: 1.2rem }
  .docket button { height: 1.9rem; min-height: 0; font-size: 0.8rem }
  footer { gap: 1rem; height: 3.3rem; min-height: 0 }
  .tally { gap: 0.6rem }
  .tally dt { font-size: 0.6rem }
  .tally dd { font-size: 1.1rem }
  .caption { line-height: 1.2 }
  #button { width: 10rem; height: 2.6rem; font-size: 1rem }

  /* On a small phone the caption gets a row of its own, and a board takes more of the picture. */
  @media (width <= 48rem) {
    .stage { width: min(100%, 200dvh - 16rem) }
    .stage .board { top: 98%; left: 2%; width: 82%; font-size: 1.9cqw; translate: 0 -100% }
    footer { flex-wrap: wrap; justify-content: space-between; row-gap: 0; height: 5.5rem }
    .caption { flex: 100%; order: 1; height: 2.4em }
  }
}

/* Narrow: the caption gets a row of its own. */
@media (orientation: landscape) and (height > 38rem) and (width <= 62rem) {
  main { width: min(100%, 200dvh - 25rem) }
  footer { flex-wrap: wrap; justify-content: space-between; gap: 0.5rem; padding-top: 0.8rem }
  .caption { flex: 100%; order: 1; min-height: 2.8em }
}
