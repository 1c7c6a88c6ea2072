h2 { margin: 0; font-size: 1.35rem }

.levels { display: grid; grid-template-columns: repeat(3, 1fr); gap: 0.5rem }
.choice { flex-direction: column; padding: 0.7rem 0.2rem; text-align: center }
.choice b { font: 700 1.1rem var(--font-heading) }
.choice span { color: var(--pencil); font-weight: 400 }
