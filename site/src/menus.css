.menu { display: grid; gap: 0.8rem; align-content: start; }

h1 { margin: 0; outline: none; color: var(--gold); font: clamp(1.5rem, 2.4vw, 2.3rem)/1.1 var(--font-heading); }
p { margin: 0; color: var(--parchment); font-size: 0.95rem; }

.churches { display: grid; grid-template-columns: repeat(3, 1fr); gap: 0.4rem; }
.churches button { display: grid; gap: 0; height: auto; padding: 0.45rem 0.3rem; }
.churches small { color: var(--faded); font-weight: 400; }
.churches [aria-pressed="true"] { box-shadow: inset 0 0 0 1.5px var(--gold); color: var(--gold); }

.targets { display: flex; flex-wrap: wrap; gap: 0.2rem 0.9em; font-size: 0.9rem; }
.targets span { display: flex; align-items: center; gap: 0.35em; }

.award { --emblem: 5.6rem; display: flex; align-items: center; gap: 1.1rem; }
.award h2 { margin: 0 0 0.2rem; font: 1.6rem/1.1 var(--font-heading); }
.best { color: var(--faded); }

.seed { display: flex; align-items: center; justify-content: space-between; color: var(--faded); }
.seed label { display: flex; align-items: center; gap: 0.5rem; color: inherit; font-weight: 400; white-space: nowrap; }
.seed input { width: 5.2rem; min-height: 0; height: 2rem; padding: 0 0.5rem; color: var(--parchment); font-size: 1rem; }

/* It keeps its height, so that a refusal doesn't move a button from under a finger. */
.logbook-line { display: flex; align-items: center; justify-content: space-between; gap: 0.5rem; min-height: 2.25rem; margin-top: -0.3rem; }
.logbook-line button { flex: none; }
.logbook-line p { line-height: 1.15; }
.earned { --emblem: 1.7em; display: flex; align-items: center; gap: 0.4em; }
.unlogged { color: var(--faded); }
.refusal { color: #ff9d8f; }

.actions { display: flex; flex-wrap: wrap; gap: 0.5rem; }
.actions button { flex: 1 1 auto; min-height: 2.75rem; font-size: 1rem; }
.actions .carry-on { display: grid; gap: 0; height: auto; padding-block: 0.3rem; }
.carry-on small { color: inherit; font-weight: 400; }

/* A second tap on the title's Carry on mustn't find Start again. So if the title's buttons take two
   rows, Carry on has the lower one, which is below the pause box's buttons. */
.actions.has-job { flex-wrap: wrap-reverse; }

/* On a phone, a menu has to be short for its buttons to be in view. */
@media (max-width: 30rem), (max-height: 34rem) {
  .menu { gap: 0.45rem; }
  p, .targets { font-size: 0.8rem; line-height: 1.35; }
  .churches button { padding-block: 0.25rem; line-height: 1.25; }
  .actions button { padding-inline: 0.4rem; }
  .award { --emblem: 4rem; }
  .award h2 { font-size: 1.3rem; }
}

/* On the shortest screens, someone who has a job or a time saved can do without the introduction. */
@media (max-height: 22rem) {
  .has-job-or-time .blurb { display: none; }
}
