@import "stet/look";

@palette { color: #e8b03c; gray: warm }

:root {
  --soot: #1a1418;
  --chalk: #f3e7c9;
  --faded: #b3a184;
  --ochre: #e8b03c;
  --madder: #a3322a;
  --water: #7fe3ea;
  --font-sans: "Iowan Old Style", "Palatino Linotype", Palatino, Georgia, "Liberation Serif", serif;
  --font-size: 1.0625rem;
  --radius: 2px;
  --grain:
    repeating-linear-gradient(179.4deg, #0000 0 5px, #0000000d 6px 7px, #0000 8px 13px),
    repeating-linear-gradient(180.5deg, #0000 0 7px, #ffffff08 8px 11px, #0000 12px 23px);
  --planks: repeating-linear-gradient(#0000 0 88px, #0004 88px 90px), var(--grain);
}

body { background: var(--planks), #211713 }

/* The picture is twice as wide as it's tall, and as large as the bars above and below allow. */
main {
  display: grid;
  grid-template-columns: minmax(0, 1fr);
  align-content: center;
  width: min(100%, max(200dvh - 20rem, 44rem));
  min-height: 100dvh;
  margin-inline: auto;
  background: none;
  color: var(--chalk);
  outline: none;
}

.stage { position: relative }

canvas {
  display: block;
  width: 100%;
  box-shadow: 0 0 0 2px #0c0708, 0 6px 24px #000a;
}

canvas, #button {
  cursor: pointer;
  touch-action: none;
  user-select: none;
  -webkit-user-select: none;
  -webkit-touch-callout: none;
  -webkit-tap-highlight-color: transparent;
}

footer {
  display: flex;
  align-items: center;
  gap: 1.5rem;
  min-height: 6rem;
  padding: 0 1rem;
}

.tally { display: flex; gap: 1.1rem; margin: 0; text-align: center; white-space: nowrap }
.tally dt { color: var(--faded); font-size: 0.75rem; letter-spacing: 0.08em; text-transform: uppercase }
.tally dd { margin: 0; font-size: 1.6rem; font-variant-numeric: lining-nums tabular-nums; line-height: 1.1 }
.tally .water { width: 3.6rem; color: var(--water) }

#button {
  flex: none;
  width: 14rem;
  height: 3.8rem;
  border: 2px solid var(--soot);
  background: var(--grain), var(--madder);
  box-shadow: inset 0 0 0 4px var(--madder), inset 0 0 0 6px var(--ochre), 0 4px 0 #0c0708;
  color: var(--chalk);
  font-size: 1.25rem;
  font-weight: bold;
  rotate: -1deg;
}

#button[aria-pressed="true"] {
  background: var(--grain), var(--water);
  box-shadow: inset 0 0 0 4px var(--water), inset 0 0 0 6px var(--soot);
  color: var(--soot);
  translate: 0 3px;
}

/* Only the last two lines of the speech show here. */
.caption { display: flex; flex: 1; flex-direction: column; justify-content: end; line-height: 1.4 }
.caption:has(.transcript) { max-height: 2.8em; overflow: hidden }
.caption p { margin: 0 }
.transcript { color: var(--faded); font-style: italic }
.transcript mark { padding: 0; background: none; color: var(--water) }
