.help { width: min(42rem, 100vw - 1.5rem); max-width: none; background: var(--paper) }

h2 { margin: 0; outline: none; font-size: 1.5rem }
h3 { margin: 0.9rem 0 0; font-size: 1.1rem }
p, ul { margin: 0.25rem 0 0 }
ul { padding-left: 1.2rem }
li { margin: 0.15rem 0 }

figure {
  display: grid;
  grid-template-columns: repeat(3, 1fr);
  gap: 0.3rem;
  margin: 0.6rem 0 0;
  padding: 0.6rem;
  border: 1px solid var(--paper-edge);
  border-radius: 10px;
  background: white;
}

figcaption { grid-column: 1 / -1; margin: 0; color: var(--ink); text-align: center }
.offer { display: grid; justify-items: center; font-size: 0.85rem; line-height: 1.3; text-align: center }
.offer :global(svg) { width: 3.6rem }
.offer small { color: var(--pencil) }
