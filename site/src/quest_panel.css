.quest {
  display: grid;
  grid-template-columns: 4rem 1fr auto;
  align-items: center;
  gap: 0.7rem;
  padding-block: 0.7rem;
  outline: none;
  background: #fff0ee;
}

h2 { margin: 0; font-size: 1.2rem }
p { margin: 0.15rem 0 0; font-size: 0.875rem; line-height: 1.35 }
.bonus, .rewound { color: var(--pencil) }

figure { width: 5rem; margin: 0 }
figcaption { color: var(--ink); font-size: 0.8rem; font-weight: 600; text-align: center }
