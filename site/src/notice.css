/* Where the notices go. Stet draws what's inside them, so those parts are named by :global. */

/* A notice lies over the list of keys, where it hides neither picture nor any pane. */
.cracks { --toasts-inset: auto 0.6rem 0.3rem auto; max-width: calc(var(--side) - 1.2rem); }

.failed-save {
  grid-area: panel;
  position: absolute;
  inset: auto 0.6rem 0.3rem;
  padding: 0.4rem 0.7rem;
  border: 1px solid var(--gold);
  border-radius: var(--radius);
  background: var(--night);
}

/* A crack's would stay for as long as the pointer was on it, and that's where Take the rope was. */
.cracks, .cracks :global(.toast) { pointer-events: none; }
.cracks :global(button) { pointer-events: auto; }

/* These are the spare button of `tell_of_crack`, and its key. */
.cracks :global([aria-keyshortcuts]), .cracks :global(kbd) { display: none; }

/* In a dialog, Stet places the notice of a failed save itself, and its button would have dark words. */
:global(.game dialog [role="alert"] button) { padding: 0.25rem 0.6rem; color: var(--parchment); }

/* On a large sideways screen, a crack's goes on the church floor if a failed save has its place. With
   touch it always does while she works, and keeps clear of Kick. */
@media (orientation: landscape) and (height > 34rem) {
  :global(.game):has(> .failed-save) .cracks { --toasts-inset: calc(55dvh - 6rem) 0.6rem auto auto; }

  @media (any-pointer: coarse) {
    :global(.game.phase-playing) .cracks {
      --toasts-inset: calc(55dvh - 6rem) 7.2rem auto auto;
      max-width: calc(var(--side) - 7.8rem);
    }
  }
}

/* On an upright screen, they go below the panel, clear of the pane in hand. */
@media (orientation: portrait) {
  .cracks { --toasts-inset: auto 0.3rem 0.3rem 0.3rem; width: auto; max-width: none; }
  .failed-save { grid-area: small; inset: 0.3rem 0.3rem auto; }

  /* If the stick is there, a failed save's lies on the panel, and a crack's is one line above the stick. */
  @media (any-pointer: coarse) {
    .failed-save { grid-area: panel; inset: auto 0.6rem 0.3rem; }
    :global(.phase-playing) .cracks { --toasts-inset: calc(73dvh - 0.55rem) 0.3rem auto 0.3rem; }
    :global(.phase-playing) .cracks :global(.toast) { min-height: 0; padding: 0.1rem 0.5rem; font-size: 0.75rem; line-height: 1.3; }
    :global(.phase-playing) .cracks :global(button) { display: none; }
  }
}

/* They're smaller wherever the panel is a strip. */
@media (orientation: portrait), (max-height: 34rem) {
  .cracks :global(.toast), .failed-save { font-size: 0.8rem; }
  .cracks :global(.toast) { padding-block: 0.3rem; }
}
