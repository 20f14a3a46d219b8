.book { display: flex; flex-direction: column; gap: 0.6rem; width: 26rem; padding: 1rem; overflow: hidden; }

header { display: flex; align-items: center; gap: 0.8rem; margin: 0; }
header p { color: var(--faded); white-space: nowrap; }
h1 { flex: 1; margin: 0; color: var(--gold); font: 1.5rem/1.1 var(--font-heading); }
p { margin: 0; color: var(--parchment); font-size: 0.95rem; }

ol { min-height: 0; margin: 0 -0.3rem; padding: 0; overflow-y: auto; list-style: none; }
li { height: 72px; margin: 0; padding: 0.2rem 0.3rem; }

.entry { --emblem: 2.4rem; display: flex; gap: 0.7rem; width: 100%; height: 100%; padding: 0 0.6rem 0 0.3rem; outline-offset: 0; text-align: start; }
.entry span { flex: 1; min-width: 0; line-height: 1.3; white-space: normal; }
.entry strong { display: block; font-weight: 600; }
.entry small { margin-right: 0.4em; color: var(--parchment); font-weight: 400; white-space: nowrap; }
.entry .rival { color: var(--faded); }
canvas { flex: none; width: 56px; height: 56px; border-radius: 50%; background: #4a4054; }

@media (max-width: 24rem) {
  .book { padding: 0.6rem; }
  .entry { --emblem: 1.8rem; gap: 0.45rem; padding-right: 0.4rem; font-size: 0.8rem; }
}
