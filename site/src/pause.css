/* All of the pause box, but for the list of keys that it shares with the panel. A screen gets these
   first rules, and then at most one of the two sections below. */

.menu { display: grid; gap: 0.8rem; align-content: start; }

.heading { display: flex; align-items: center; justify-content: space-between; }
.heading label { min-height: 1.75rem; }
h1 { margin: 0; outline: none; color: var(--gold); font: clamp(1.5rem, 2.4vw, 2.3rem)/1.1 var(--font-heading); }

.help { margin: 0; color: var(--parchment); font-size: 0.95rem; }

/* This takes the place of the list of keys where touch is the main pointer. */
.touch-keys { display: none; margin: 0; font-size: 0.8rem; }
@media (pointer: coarse) { .touch-keys { display: block; } }

.rings { display: grid; gap: 0.4rem; margin: 0; padding: 0; font-size: 0.95rem; }
.rings li { display: flex; align-items: center; gap: 0.7rem; margin: 0; }
.ring { display: grid; flex: none; place-items: center; width: 1.6rem; height: 1.6rem; border: 3px solid; border-radius: 50%; font-size: 0.8rem; line-height: 1; }
.on-stone { color: hsl(140 90% 58%); }
.in-gap { border-style: dashed; color: white; }
.cracking { border-color: hsl(0 100% 60%); color: white; }

.actions { display: flex; flex-wrap: wrap; gap: 0.5rem; }
.actions button { flex: 1 1 auto; min-height: 2.75rem; font-size: 1rem; }

/* On a large sideways screen, the box keeps to the side, so that the player can see where she is. It
   leaves space below for the notice of a crack, and for a finger that's still on the title's Carry on. */
@media (orientation: landscape) and (height > 34rem) {
  .paused { width: calc(var(--side) - 1.2rem); max-height: calc(100dvh - 5.6rem); margin: auto 0.6rem 5rem auto; padding: 1rem 1.2rem; }
  .paused::backdrop { background: rgb(17 13 25 / 0.25); }
  .menu { gap: 0.6rem; }
  .touch-keys { font-size: 0.95rem; }

  /* This keeps Replace it clear of a finger that's still on Carry on. The page has one dialog for all
     its questions, so the title's is raised too. */
  :global([role="alertdialog"]) { bottom: 4rem; }

  /* Where that side is narrow and short, the buttons take two rows, so the rest has to be smaller. */
  @media (height <= 46rem) and (width < 80rem) {
    .paused { padding: 0.7rem 0.9rem; }
    .menu { gap: 0.45rem; }
    .help, .touch-keys, .rings { font-size: 0.8rem; line-height: 1.35; }
    .rings { gap: 0.2rem; }
    .actions button { padding-inline: 0.4rem; }
  }
}

/* On a phone, the box has to be short for its buttons to be in view. */
@media (max-width: 30rem), (max-height: 34rem) {
  .paused { width: 36rem; padding: 0.7rem 0.9rem; }
  .menu { gap: 0.45rem; }
  .help, .rings { font-size: 0.8rem; line-height: 1.35; }
  .rings { gap: 0.2rem; }
  .ring { width: 1.3rem; height: 1.3rem; font-size: 0.6rem; }
  .actions button { padding-inline: 0.4rem; }

  /* On its side, these buttons are level with the title's. A second tap on the title's Carry on, in
     the right half of the screen, mustn't find Start again, so that keeps to the left half. */
  @media (orientation: landscape) and (max-height: 34rem) {
    .actions { display: grid; grid-template-columns: repeat(4, 1fr); }
    .leave { grid-column: 4; }
  }

  /* On the shortest screens, the rings share a line to leave one for the keys. */
  @media (max-height: 22rem) {
    .rings { display: flex; flex-wrap: wrap; column-gap: 1.1rem; }
  }
}
