@import "stet/look";
@palette { color: #f4b92e; gray: warm }

:root { --font-heading: "Iowan Old Style", "Palatino Linotype", Palatino, Georgia, serif; }
body { margin: 0; }

main {
  display: grid;
  grid-template: "stage card" minmax(16rem, 1fr) "footer footer" auto / minmax(0, 1fr) auto;
  height: 100dvh;
  background: #1c120d;
}

/* --chart-base and --chart-height come from camera.stet, and say where the chart's bars are drawn. */
.stage { --chart-top: calc(var(--chart-base) - var(--chart-height)); position: relative; container-type: size; user-select: none; }
.stage > * { position: absolute; margin: 0; pointer-events: none; }
.stage canvas { width: 100%; height: 100%; pointer-events: auto; touch-action: none; cursor: grab; }
.stage canvas:active { cursor: grabbing; }
.stage .alert { inset: 40% 1rem auto; }

/* It's centered on the needle, unless that would take it past an edge of the picture. */
#layers {
  top: calc(var(--chart-base) + 0.6%);
  left: 0;
  translate: clamp(0cqw, var(--across) - 50%, 100cqw - 100%);
  white-space: nowrap;
  font-size: clamp(0.8rem, 2.8cqh, 1.1rem);
  color: #fbeccb;
}

/* The chart's title, its scale and the count each have their own strip of the picture, so that they
   can't meet. */
#chart, #scale { white-space: nowrap; font-size: clamp(0.75rem, 2.4cqh, 1rem); color: #fbeccb; }

#chart {
  bottom: calc(100% - var(--chart-top) + 0.6%);
  left: 50%;
  translate: -50%;
  padding: 0 0.6em;
  border-radius: 0.3em;
  line-height: 1.25;
  background: #1c120d;
}

#chart b { font-weight: 500; color: #ff8a7a; }

/* It stands just left of the chart, unless that would take it past the edge of the picture. */
#scale {
  top: var(--chart-top);
  height: var(--chart-height);
  left: 0;
  translate: max(0cqw, var(--across) - 100%);
  display: grid;
  align-content: space-between;
  padding-right: 0.7em;
  text-align: right;
  line-height: 0.9;
}

#scale::after { content: ""; position: absolute; inset: 0 0 0 auto; width: 0.4em; border: 1px solid; border-left: 0; }

#loupe { top: 38.5cqmin; right: 0; width: 41cqmin; text-align: center; font-size: 0.78rem; color: #fbeccb; }

hgroup { top: 4.5cqmin; left: 4.5cqmin; right: 41cqmin; text-shadow: 0 1px 6px #000a; }
hgroup p { margin: 0.3rem 0 0; font-size: clamp(0.75rem, 2.4cqmin, 1rem); color: #e6dcc6; }
hgroup b { font-weight: 500; color: #ffd45e; }

h1 {
  font: italic 500 clamp(1.1rem, 4.6cqmin, 2.6rem) / 1.1 var(--font-heading);
  color: #fbeccb;
}

footer {
  grid-area: footer;
  display: flex;
  flex-wrap: wrap;
  align-items: center;
  justify-content: center;
  gap: 0.7rem 2rem;
  padding: 0.7rem 0.8rem 0.9rem;
}

#advice { width: 100%; margin: 0; text-align: center; font: italic 1.2rem / 1.25 var(--font-heading); color: #ffd97a; }
@media (width < 62rem) { #advice { font-size: 1rem; } }

/* This doesn't shrink as its words change, so that the picture doesn't jump. */
#advice { min-height: 2lh; }

/* No button moves, in any font. Nothing in the buttons' rows changes its size with its words or its
   style, and long advice takes its room from the picture. */
.either::after { content: attr(data-unshown); display: block; height: 0; overflow: hidden; visibility: hidden; }
.controls > button { font-weight: 500; text-align: left; }
#butter { flex: none; width: 8.5rem; }
#specks { min-width: 12rem; }
@media (height >= 700px) { main { grid-template-rows: minmax(0, 1fr) auto; } }

.controls { display: flex; flex-wrap: wrap; justify-content: center; gap: 0.4rem; }

.gauges { display: flex; justify-content: center; gap: 0 1rem; margin: 0; font-size: 0.78rem; color: #bfa98e; }
.gauges dt, .gauges dd { margin: 0; white-space: nowrap; }
.gauges dt { font-size: 0.66rem; letter-spacing: 0.1em; text-transform: uppercase; }
.gauges .figure { font-size: 1rem; font-variant-numeric: tabular-nums; color: #fbeccb; }
.gauges .brittle { color: #9fd0ff; }
.gauges .soft { color: #ff9c6b; }

/* The scale runs from 0 to 28 °C, and the middle band is where butter is pliable. */
.gauges .thermometer {
  position: relative;
  height: 0.4rem;
  margin-top: 0.35rem;
  border-radius: 1rem;
  background: linear-gradient(90deg, #5b9bd8 35.7%, #f4c443 0 64.3%, #d9602e 0);
}

.thermometer span { position: absolute; top: -0.2rem; width: 3px; height: 0.8rem; background: white; outline: 2px solid #1c120d; }

/* The card has a strip of walnut to itself, so that it covers none of the picture. */
aside {
  grid-area: card;
  display: grid;
  grid-template: minmax(0, 1fr) / minmax(0, 1fr);
  align-items: start;
  box-sizing: border-box;
  width: 17rem;
  padding: 1.3rem 0.9rem 0.9rem;
  background: repeating-linear-gradient(90deg, #0000 0 7px, #0002 9px, #0000 12px 23px, #0001 25px), linear-gradient(#3d2617, #1c120d);
  box-shadow: inset 6px 0 10px -4px #000a;
}

@media (width >= 48rem) { .open-card { display: none; } }

@media (width < 48rem) {
  aside { display: none; }
  .controls > button { gap: 0.25rem; padding-inline: 0.35rem; }
}

dialog.card-sheet { display: flex; flex-direction: column; gap: 0.4rem; max-height: 80dvh; padding: 0.8rem 0.8rem 0.4rem; background: #2c1b11; }
.card-sheet .turn-card { min-height: 0; }
.card-sheet > button { flex: none; }

/* It's a ruled recipe card, held up by a piece of tape. */
.turn-card {
  position: relative;
  display: flex;
  flex-direction: column;
  max-height: 100%;
  border-radius: 3px;
  background: #f8eed6;
  color: #3a2414;
  font: 0.86rem / 1.35 var(--font-heading);
  box-shadow: 0 4px 12px #0009;
  outline: none;
}

aside .turn-card::before { content: ""; position: absolute; top: -0.6rem; left: 36%; width: 28%; height: 1.2rem; rotate: -3deg; background: #e2c27ecc; }

.turn-card header { padding: 0.7rem 0.7rem 0.45rem; border-bottom: 3px double #c8553d; }
.turn-card h2 { margin: 0; font: italic 600 1.25rem / 1.2 var(--font-heading); color: inherit; }
.turn-card header p { margin: 0.1rem 0 0; min-height: 2lh; font-size: 0.78rem; color: #6b5138; }
.turn-card ol { flex: 0 1 auto; min-height: 2.5rem; margin: 0; padding: 0 0 0.5rem; overflow-y: auto; list-style: none; scrollbar-color: #b99c6e #0000; }
.turn-card li { margin: 0; border-bottom: 1px solid #a9c3cf; }

.turn-card li button {
  display: grid;
  grid-template-columns: minmax(0, 1fr) auto;
  gap: 0 0.5rem;
  width: 100%;
  padding: 0.35rem 0.7rem;
  border-radius: 0;
  font: inherit;
  color: inherit;
  text-align: left;
  white-space: normal;
  overflow-wrap: anywhere;
}

.turn-card li button:hover { background: #f4c44340; }
.turn-card li button:focus-visible { outline: 2px solid #3a2414; outline-offset: -3px; }
.turn-card .share { font-weight: 600; font-variant-numeric: tabular-nums; }
.turn-card .butter, .turn-card mark { grid-column: 1 / -1; font-size: 0.8rem; }
.turn-card .butter { color: #6b5138; }
.turn-card i:not(.unharmed) { font-weight: 600; color: #8a2a5e; }
.turn-card i.cracked { color: #1d5c96; }
.turn-card i.smeared { color: #a8420e; }
.turn-card .blamed { background: #f6d9bd; box-shadow: inset 4px 0 #b3261e; }
.turn-card mark { padding: 0; background: none; font-weight: 600; color: #b3261e; }
