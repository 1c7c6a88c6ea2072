.quest {
  display: grid;
  grid-template-columns: 4rem 1fr auto;
  align-items: center;
  gap: 0.3rem 0.7rem;
  padding-block: 0.7rem;
  outline: none;
  background: #fff0ee;
}

h2 { margin: 0; font-size: 1.2rem }
p { margin: 0.15rem 0 0; font-size: 0.875rem; line-height: 1.35 }
.bonus, .rewound { color: var(--pencil) }

/* The request has the first row to itself, and Pip faces the shell that she wants under it. */
.request { grid-area: 1 / 1 / auto / -1 }

figure { display: flex; grid-column: 2 / -1; align-items: center; gap: 0.5rem; margin: 0 }
figure :global(svg) { width: 4rem }
figcaption { margin: 0; color: var(--ink); font-size: 0.875rem; font-weight: 600 }
