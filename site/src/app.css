.page { max-width: 86rem; margin: auto; padding: 0.75rem 1.25rem 2rem; color: var(--ink); background: none }

header { display: flex; flex-wrap: wrap; align-items: center; gap: 0.5rem 0.75rem; margin-bottom: 0.75rem }
hgroup { display: flex; flex: 1; flex-wrap: wrap; align-items: baseline; gap: 0 1rem; margin: 0 }
h1 { margin: 0; color: var(--paper); font-size: 1.7rem; white-space: nowrap }
header p { margin: 0; color: var(--foam) }
header button { border: 1px solid #fff5; color: white; background: #fff1 }
header button:hover { background: #fff3 }
header button:focus-visible { outline: 2px solid var(--gold) }

.lost-save { display: flex; align-items: center; gap: 0.75rem; margin-bottom: 0.75rem }
.lost-save p { flex: 1; margin: 0 }

/* The pool is as wide as it can be while the controls under it stay on the screen. */
main {
  display: grid;
  grid-template-columns: minmax(0, max(41rem, (100dvh - 16.5rem) * 1.6)) minmax(23rem, 1fr);
  grid-template-rows: auto 1fr;
  align-items: start;
  gap: 0.75rem 1rem;
}

.desk { display: grid; grid-area: 1 / 2 / span 2; gap: 0.75rem }

@media (max-width: 66rem) {
  main { grid-template: none / minmax(0, 1fr) }
  .desk { grid-area: auto }
}

@media (max-width: 40rem) {
  .page { padding-inline: 0.5rem }
  hgroup { flex-basis: 100% }
  .pool-name { flex: 1 }
}
