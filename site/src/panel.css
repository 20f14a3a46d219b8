.progress { display: grid; gap: 0.9rem; }

h2, .tally dt {
  margin: 0;
  color: var(--faded);
  font: 600 0.7rem/1.6 var(--font-sans);
  letter-spacing: 0.1em;
  text-transform: uppercase;
}

dl, dd, p { margin: 0; }

.tally { display: grid; grid-template-columns: 1.4fr 1fr 1fr; }
.tally div { display: block; }
.tally dd { font: 1.6rem/1.15 var(--font-heading); font-variant-numeric: lining-nums tabular-nums; }

.open-seal { display: flex; align-items: center; gap: 0.4em; margin-block: -0.3rem; font-size: 0.95rem; line-height: 1.3; white-space: nowrap; }

/* The list keeps room for three rows, so that the picture above doesn't jump as it empties. */
.panes { display: grid; grid-template-columns: auto 1fr; gap: 1.1rem; height: 6.6rem; }
.panes > div { display: grid; grid-template-rows: auto minmax(0, 1fr); gap: 0.2rem; min-height: 0; }
.panes p { position: absolute; margin-top: 1.4rem; }
ol { display: flex; flex-wrap: wrap; align-content: start; gap: 3px; margin: 0; padding: 0; overflow-y: auto; }

.pane {
  display: grid;
  place-items: center;
  width: 1.4rem;
  height: 1.6rem;
  margin: 0;
  padding-top: 2px;
  border-radius: 0.7rem 0.7rem 2px 2px;
  background: linear-gradient(hsl(var(--hue) 70% 36%), hsl(var(--hue) 70% 23%));
  color: white;
  font-size: 0.72rem;
  font-weight: 600;
}

.in-hand .pane {
  width: 3.6rem;
  height: 100%;
  border: 2px solid var(--gold);
  border-radius: 1.8rem 1.8rem 4px 4px;
  box-shadow: 0 0 1.2rem hsl(var(--hue) 90% 55% / 0.5);
  font: 1.8rem var(--font-heading);
  font-variant-numeric: lining-nums;
}

.in-hand .none { border: 2px dashed var(--rule); }

.keys { display: flex; flex-wrap: wrap; gap: 0.35rem 1.1rem; color: var(--faded); font-size: 0.85rem; }
.keys div, .keys dt { display: flex; align-items: center; gap: 0.45rem; }
.keys dt { gap: 0.15rem; }
kbd { color: var(--parchment); }

@media (pointer: coarse) { .keys { display: none; } }

/* With a mouse as well as touch, a short screen hasn't room for both Kick and the keys. */
@media (any-pointer: coarse) and (max-height: 28rem) {
  .progress .keys { display: none; }
}

/* On a phone, the panel is a strip, and the list is one row that scrolls. */
@media (orientation: portrait), (max-height: 34rem) {
  .progress { gap: 0.35rem; }
  .open-seal { margin-block: -0.15rem; font-size: 0.8rem; }
  .tally div { display: flex; align-items: baseline; gap: 0.3rem; min-width: 0; }

  /* A second line would move the picture, so if the figures grow long, their labels give way. */
  .tally { display: flex; justify-content: space-between; column-gap: 0.6rem; white-space: nowrap; }
  .tally dt { overflow: hidden; letter-spacing: 0.02em; text-overflow: ellipsis; }
  .tally dd { font-size: 1.1rem; }
  .panes { grid-template-columns: auto minmax(0, 1fr); gap: 0.8rem; height: 2.9rem; }
  .panes > div { grid-template-columns: minmax(0, 1fr); gap: 0; }
  .panes p { margin-top: 1.2rem; }
  ol { flex-wrap: nowrap; overflow: auto hidden; scrollbar-width: none; }
  .pane { flex: none; }
  .in-hand .pane { padding: 0; font-size: 1.1rem; }
}

/* Upright, a row of its own would shrink the rose, so the seal shares the list's heading's. */
@media (orientation: portrait) {
  .open-seal { grid-area: 2 / 1; place-self: start end; margin: 0; }
  .panes { grid-area: 2 / 1; }
  .panes h2 { letter-spacing: 0.02em; }
}

/* Beside the stick, the panel is too narrow to have each label in line with its figure. */
@media (orientation: landscape) and (any-pointer: coarse) and (max-width: 55rem) {
  .tally { display: flex; justify-content: space-between; white-space: nowrap; }
  .tally div { display: block; }
  .tally dd { font-size: 1.1rem; }
}
