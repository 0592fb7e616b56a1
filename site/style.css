@import "stet/look";
@palette { color: #f4b92e; gray: warm }

:root { --font-heading: "Iowan Old Style", "Palatino Linotype", Palatino, Georgia, serif; }
body { margin: 0; }

main {
  display: grid;
  grid-template: minmax(16rem, 1fr) auto / minmax(0, 1fr);
  height: 100dvh;
  background: #1c120d;
}

.stage { position: relative; container-type: size; user-select: none; }
.stage > * { position: absolute; margin: 0; pointer-events: none; }
.stage canvas { width: 100%; height: 100%; pointer-events: auto; touch-action: none; cursor: grab; }
.stage canvas:active { cursor: grabbing; }
.stage .alert { inset: 40% 1rem auto; }

/* It's centered on the needle, unless that would take it past an edge of the picture. */
#layers {
  top: 93.6%;
  left: 0;
  translate: clamp(0cqw, var(--across) - 50%, 100cqw - 100%);
  white-space: nowrap;
  font-size: clamp(0.8rem, 2.8cqh, 1.1rem);
  color: #fbeccb;
}

/* draw/marks.stet puts the chart from 84% to 93% of the way down. Its title, its scale and the count
   each have their own strip of the picture, so that they can't meet. */
#chart, #scale { white-space: nowrap; font-size: clamp(0.75rem, 2.4cqh, 1rem); color: #fbeccb; }

#chart {
  bottom: 16.6%;
  left: 50%;
  translate: -50%;
  padding: 0 0.6em;
  border-radius: 0.3em;
  line-height: 1.25;
  background: #1c120d;
}

#chart b { font-weight: 500; color: #ff8a7a; }

/* It stands just left of the chart, unless that would take it past the edge of the picture. */
#scale {
  top: 84%;
  height: 9%;
  left: 0;
  translate: max(0cqw, var(--across) - 100%);
  display: grid;
  align-content: space-between;
  padding-right: 0.7em;
  text-align: right;
  line-height: 0.9;
}

#scale::after { content: ""; position: absolute; inset: 0 0 0 auto; width: 0.4em; border: 1px solid; border-left: 0; }

#loupe { top: 38.5cqmin; right: 0; width: 41cqmin; text-align: center; font-size: 0.78rem; color: #fbeccb; }

hgroup { top: 4.5cqmin; left: 4.5cqmin; right: 41cqmin; text-shadow: 0 1px 6px #000a; }
hgroup p { margin: 0.3rem 0 0; font-size: clamp(0.75rem, 2.4cqmin, 1rem); color: #e6dcc6; }
hgroup b { font-weight: 500; color: #ffd45e; }

h1 {
  font: italic 500 clamp(1.1rem, 4.6cqmin, 2.6rem) / 1.1 var(--font-heading);
  color: #fbeccb;
}

footer {
  display: flex;
  flex-wrap: wrap;
  align-items: center;
  justify-content: center;
  gap: 0.7rem 2rem;
  padding: 0.7rem 0.8rem 0.9rem;
}

#advice { width: 100%; margin: 0; text-align: center; font: italic 1.2rem / 1.25 var(--font-heading); color: #ffd97a; }
@media (width < 48rem) { #advice { font-size: 1rem; } }

/* These don't shrink as their words change, so that the picture doesn't jump. */
#advice { min-height: 2lh; }
.controls .lesson { min-width: 10rem; }
.controls .fridge { min-width: 6.8rem; }
#specks { min-width: 12rem; }

.controls { display: flex; flex-wrap: wrap; justify-content: center; gap: 0.4rem; }

.gauges { display: flex; justify-content: center; gap: 0 1rem; margin: 0; font-size: 0.78rem; color: #bfa98e; }
.gauges dt, .gauges dd { margin: 0; white-space: nowrap; }
.gauges dt { font-size: 0.66rem; letter-spacing: 0.1em; text-transform: uppercase; }
.gauges .figure { font-size: 1rem; font-variant-numeric: tabular-nums; color: #fbeccb; }
.gauges .brittle { color: #9fd0ff; }
.gauges .soft { color: #ff9c6b; }

/* The scale runs from 0 to 28 °C, and the middle band is where butter is pliable. */
.gauges .thermometer {
  position: relative;
  width: 8.5rem;
  height: 0.4rem;
  margin-top: 0.35rem;
  border-radius: 1rem;
  background: linear-gradient(90deg, #5b9bd8 35.7%, #f4c443 0 64.3%, #d9602e 0);
}

.thermometer span { position: absolute; top: -0.2rem; width: 3px; height: 0.8rem; background: white; outline: 2px solid #1c120d; }
