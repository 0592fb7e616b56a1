@import "stet/look";
@palette { color: #f4b92e; gray: warm }

:root { --font-heading: "Iowan Old Style", "Palatino Linotype", Palatino, Georgia, serif; }
body { margin: 0; }

main {
  display: grid;
  grid-template: minmax(16rem, 1fr) auto / minmax(0, 1fr);
  height: 100dvh;
  background: #1c120d;
}

.stage { position: relative; container-type: size; user-select: none; }
.stage > * { position: absolute; margin: 0; pointer-events: none; }
.stage canvas { width: 100%; height: 100%; pointer-events: auto; touch-action: none; cursor: grab; }
.stage canvas:active { cursor: grabbing; }
.stage .alert { inset: 40% 1rem auto; }

h1 {
  top: 3.5cqmin;
  left: 4.5cqmin;
  max-width: 52cqw;
  font: italic 500 clamp(1.1rem, 4.6cqmin, 2.6rem) / 1.1 var(--font-heading);
  color: #fbeccb;
}

footer { display: grid; gap: 0.7rem; padding: 0.7rem 1rem 0.9rem; }
.controls { display: flex; flex-wrap: wrap; justify-content: center; gap: 0.4rem; }
