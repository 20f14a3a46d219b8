.pad {
  display: none;
  grid-area: 1 / 1 / 2 / -1;
  z-index: 2;
  align-items: center;
  align-self: end;
  justify-content: space-between;
  padding: 0.6rem;
  pointer-events: none;
  -webkit-user-select: none;
  user-select: none;
}

@media (any-pointer: coarse) { .pad { display: flex; } }
@media (orientation: portrait) { .pad { grid-area: small; align-self: center; } }

.stick, .kick { border-radius: 50%; pointer-events: auto; touch-action: none; }

.stick {
  display: grid;
  place-items: center;
  width: 7.5rem;
  height: 7.5rem;
  border: 2px solid rgb(255 215 122 / 0.55);
  background: rgb(17 13 25 / 0.55);
}

.stick span {
  display: grid;
  place-items: center;
  width: 3.4rem;
  height: 3.4rem;
  border-radius: 50%;
  background: var(--primary);
  color: var(--night);
  font-size: 1.4rem;
  pointer-events: none;
  transition: translate 60ms;
}

.kick { width: 6rem; height: 6rem; font-size: 1.2rem; }
