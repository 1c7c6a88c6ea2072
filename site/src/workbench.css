.workbench {
  display: grid;
  grid-template-columns: minmax(6rem, 1fr) auto auto auto;
  align-items: start;
  gap: 0.6rem 1.1rem;
  padding: 0.6rem 1rem 0.8rem;
}

fieldset { display: flex; gap: 0.25rem; margin: 0; padding: 0; border: 0 }
legend, .size span { margin-bottom: 0.25rem; padding: 0; color: var(--pencil); font-size: 0.85rem; font-weight: 600 }
.size b { color: var(--ink) }
.size input { width: 100%; height: 2.6rem }

.choice { flex-direction: column; width: 3.6rem; padding: 0.25rem 0 }
.choice :global(svg) { width: 2.7rem }

.go { display: grid; align-self: end; gap: 0.2rem; text-align: center }
.go button { height: 2.9rem; padding-inline: 1.3rem; font-size: 1.05rem; font-weight: 700 }
.go button[aria-disabled="true"] { opacity: 0.45; cursor: not-allowed }
/* A pair's longer labels go on two lines, to leave the other controls their room. */
.go button.of-pair { width: 6.2rem; padding-inline: 0.3rem; line-height: 1.1; white-space: normal }
.chances-left { color: var(--pencil) }

@media (max-width: 40rem) {
  .workbench { grid-template-columns: 1fr 1fr; gap: 0.4rem 0.7rem; padding-inline: 0.7rem }
  .size, .go { grid-column: 1 / -1 }
  .go button.of-pair { width: auto }
  .size { display: flex; align-items: center; white-space: nowrap }
  .choice { flex: 1; width: auto; font-size: 0.75rem }
  .choice :global(svg) { width: 2.3rem }
}
