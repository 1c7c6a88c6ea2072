header { display: flex; flex-wrap: wrap; align-items: center; justify-content: space-between; gap: 0.25rem 1rem; margin-bottom: 0.6rem }
header p { width: 100%; margin: 0; font-size: 0.875rem; line-height: 1.35 }
header label { color: var(--pencil); font-size: 0.85rem }
h2 { margin: 0; font-size: 1.2rem }

.cards { display: grid; grid-template-columns: repeat(auto-fill, minmax(min(21rem, 100%), 1fr)); align-items: start; gap: 0 1.5rem }

.crab-card {
  position: relative;
  display: grid;
  grid-template-columns: 3.4rem 1fr;
  align-items: center;
  gap: 0.25rem 0.4rem;
  padding: 0.4rem 0 0.6rem;
  border-top: 1px solid var(--paper-edge);
}

.guess, .conflict, .truth, details { grid-column: 1 / -1 }

/* The heading leaves the corner to the summary, and the home goes under the name if it has to. */
h3 { display: flex; flex-wrap: wrap; align-items: baseline; gap: 0 0.3rem; margin: 0 4.6rem 0 0; font-size: 1.05rem }
h3 small { color: var(--pencil); font: 0.85rem var(--font-sans) }

.guess { display: grid; grid-template-columns: 1.15fr 1fr; gap: 0.25rem 0.7rem }
.guess.waiting { opacity: 0.55 }
.guess > div { display: flex; gap: 3px }
.guess .sizes { grid-column: 1 / -1 }
.choice { flex: 1; height: 1.7rem }
.choice:has(:checked) { color: white; background: var(--primary) }

.ruled-out:not(:has(:checked)) {
  color: #8d8574;
  background: linear-gradient(to top right, #0000 calc(50% - 1px), #c9bda0 50%, #0000 calc(50% + 1px));
}

.choice.ruled-out:has(:checked) { border-color: var(--bad); background: var(--bad); box-shadow: none; text-decoration: line-through }

.conflict, .truth { margin: 0; color: var(--bad); font-size: 0.85rem }
.truth.right { color: var(--good) }

/* The summary sits in the card's top corner, and the list opens under the guess. */
details { display: contents }
details::details-content { grid-column: 1 / -1 }
summary { position: absolute; top: 0; right: 0; min-height: 2.7rem; gap: 0.4rem; padding: 0.15rem 0; color: var(--primary-text); font-size: 0.85rem }

@media (pointer: coarse) {
  .choice { height: 2.3rem }
}

.clues { grid-column: 1 / -1; margin: 0; padding: 0; font-size: 0.85rem; list-style: none }
.clues li { display: flex; align-items: center; gap: 0.4rem; margin: 0; padding: 0.1rem 0.3rem; border-radius: 6px }
.clues :global(svg) { flex: none; width: 1.9rem }
.clues small { color: var(--pencil) }
.clues b { margin-left: auto; font-weight: 600; text-align: right }
.against { color: var(--bad); background: #b3362b18 }
