/* The page's layout. Each part's own rules are in the sheet beside its file, in src. */
@import "stet/look";

@palette { color: #f0bd4f }

:root {
  --font-heading: "Iowan Old Style", "Palatino Linotype", Palatino, Georgia, serif;
  --night: #110d19;
  --parchment: #f4ead6;
  --faded: #b3a7c2;
  --gold: #ffd77a;
  --rule: #2f2740;
  --side: clamp(20rem, 33vw, 36rem);
  --stick-room: 0rem;
  --advice-room: 0rem;
}

body { margin: 0; background: var(--night); color: var(--parchment); }

.game {
  position: relative;
  display: grid;
  grid-template: "large small" minmax(0, 1fr) "large panel" auto / minmax(0, 1fr) var(--side);
  height: 100dvh;
  outline: none;
  background: var(--night);
  color: var(--parchment);
}

dialog { background: #1a1426; }
.game button:not(.primary, .ghost) { background: #282037; }
.game button:not(.primary):hover { background: #382d4d; }

/* The two pictures */

.picture { position: relative; overflow: hidden; }
.picture canvas { position: absolute; inset: 0; width: 100%; height: 100%; }
.outside { grid-area: large; }
.inside { grid-area: small; }

/* Nothing may lie over an opening while she works, so the picture makes room. That room doesn't
   depend on what's in it, so the rose stays put. */
.phase-playing .outside, .phase-paused .outside { margin: 0 0 var(--advice-room) var(--stick-room); }

/* When the work is done, we go in to look at it. */
.phase-finished .inside { grid-area: large; animation: fade-in 1.6s; }
.phase-finished .outside { grid-area: small; animation: fade-in 1.6s; }

.phase-finished .layer-shadow { opacity: 0; transition: opacity 3s 1s; }

.layer-rival { opacity: 0.6; }
.phase-finished .layer-rival { display: none; }

@keyframes fade-in { from { opacity: 0; } }

/* Light that has crossed a church has soft edges. */
.layer-floor { filter: blur(1.3px); }

.advice {
  grid-area: large;
  place-self: end center;
  z-index: 1;
  margin: 0 0.5rem 0.35rem calc(0.5rem + var(--stick-room));
  padding: 0.25rem 1rem;
  border-radius: 1rem;
  background: rgb(17 13 25 / 0.85);
  font-variant-numeric: tabular-nums;
  text-align: center;
}

.tools { grid-area: small; place-self: start end; z-index: 1; display: flex; gap: 0.4rem; margin: 0.6rem; outline: none; }

/* The panel, whichever is showing */

.panel { grid-area: panel; padding: 1rem 1.4rem 1.2rem; border-top: 1px solid var(--rule); }

/* Only on a large screen does the advice fit on the ledge below the window. Elsewhere it has a strip. */
@media (orientation: portrait), (max-height: 34rem), (max-width: 64rem) {
  :root { --advice-room: 2.5rem; }

  .advice {
    display: grid;
    place-self: end stretch;
    place-items: center;
    height: var(--advice-room);
    margin: 0;
    padding: 0 0.5rem;
    border-radius: 0;
    font-size: 0.8rem;
    line-height: 1.25;
  }
}

/* The stick gets a column of its own. On a phone, the panel gives up some width for it. */
@media (orientation: landscape) and (any-pointer: coarse) {
  .phase-playing, .phase-paused {
    --stick-room: 8.4rem;
    --side: clamp(min(20rem, 25vw + 6.25rem), 33vw, 36rem);
  }
}

/* A screen that's taller than it's wide has the pictures one above the other. */
@media (orientation: portrait) {
  :root { --advice-room: 3.25rem; }
  .game { grid-template: "large" minmax(0, 1fr) "panel" auto "small" 27dvh / minmax(0, 1fr); }
  .phase-title, .phase-finished { grid-template: "large" minmax(9rem, 1fr) "panel" auto / minmax(0, 1fr); }
  .phase-title .inside, .phase-finished .outside { display: none; }
  .advice { margin-right: 6.2rem; }
  .tools { grid-area: large; place-self: end; align-items: center; height: var(--advice-room); margin: 0 0.3rem; }
}

/* A phone on its side has no room for the small picture beside a menu. */
@media (orientation: landscape) and (max-height: 34rem) {
  .phase-title, .phase-finished { grid-template: "large panel" minmax(0, 1fr) / minmax(0, 1fr) var(--side); }
  .phase-title .inside, .phase-finished .outside { display: none; }
  .phase-title .tools, .phase-finished .tools { grid-area: large; }
  .panel { overflow-y: auto; }
  .tools { margin-top: 0.25rem; }
}

@media (orientation: portrait), (max-height: 34rem) {
  .panel { padding: 0.6rem 0.9rem; }
}
