.outcome {
  display: grid;
  grid-template: "pip title next" "pip stars next" / 6.5rem 1fr auto;
  align-items: center;
  gap: 0 1rem;
  padding: 0.5rem 1rem;
  background: #fff0ee;
}

.outcome > :global(svg) { grid-area: pip }
.next { display: grid; grid-area: next; gap: 0.3rem }

h2 { margin: 0; font-size: 1.35rem }
h2 small { color: var(--pencil); font: 0.85rem var(--font-sans) }

ul { margin: 0; padding: 0; list-style: none }
li { display: flex; align-items: center; gap: 0.45rem; margin: 0.15rem 0; color: var(--pencil) }
.earned { color: var(--ink) }

.star { display: flex; color: #b9ab9a }
.star :global(svg) { width: 1.35rem; height: 1.35rem }
.earned .star { color: #b37c00; animation: shine 500ms backwards }
.earned .star :global(svg) { fill: var(--gold) }
.earned:nth-child(2) .star { animation-delay: 250ms }
.earned:nth-child(3) .star { animation-delay: 500ms }

@keyframes shine {
  from { transform: scale(0) rotate(-90deg) }
  70% { transform: scale(1.5) }
}

@media (max-width: 40rem) {
  .outcome { grid-template: "pip title" "stars stars" "next next" / 4rem 1fr; gap: 0.4rem 0.7rem }
  ul { grid-area: stars }
  .next { display: flex; flex-wrap: wrap }
}
