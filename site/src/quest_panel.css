.quest {
  display: grid;
  grid-template-columns: 4rem 1fr;
  align-items: center;
  gap: 0.3rem 0.7rem;
  padding-block: 0.7rem;
  outline: none;
  background: #fff0ee;
}

h2 { margin: 0; font-size: 1.2rem }
p { margin: 0.15rem 0 0; font-size: 0.875rem; line-height: 1.35 }
.bonus, .rewound, .endings p { color: var(--pencil) }

.endings { display: flex; flex-wrap: wrap; grid-column: 1 / -1; align-items: center; gap: 0.2rem 0.5rem; margin-top: 0.2rem }
.endings p { flex: 1 1 16rem }

/* The request has the first row to itself, and Pip faces the shell that she wants under it. */
.request { grid-area: 1 / 1 / auto / -1 }

figure { display: flex; align-items: center; gap: 0.5rem; margin: 0 }
figure :global(svg) { width: 4rem }
figcaption { margin: 0; color: var(--ink); font-size: 0.875rem; font-weight: 600 }
