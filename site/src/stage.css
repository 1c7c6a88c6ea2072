.stage { container-type: inline-size; overflow: hidden; outline: none; border-radius: 14px; background: var(--paper); box-shadow: 0 6px 18px #0003 }

/* A short window has a smaller pool, which leaves room for the caption at its tallest. Scrolling to
   the pool brings that room into view too. */
.shore { scroll-margin-block: 0.25rem 4.5rem; background: var(--sea) }
.shore > :global(svg) { max-width: calc((100svh - 4.75rem) * 1.6); margin-inline: auto }

.caption {
  display: flex;
  align-items: center;
  gap: 0.75rem;
  min-height: 3rem;
  padding: 0.3rem 1rem;
  border-bottom: 1px solid var(--paper-edge);
}

.caption p { flex: 1; margin: 0; font: 1.1rem/1.25 var(--font-heading) }

.forecast { display: grid; max-width: 50%; color: var(--primary-text); line-height: 1.25; text-align: right }
.forecast small { color: var(--pencil) }

/* The height is fixed for the longest caption, so that the controls don't jump as a chain plays. */
@media (max-width: 40rem) {
  .caption { min-height: 4.4rem; padding-inline: 0.7rem }
  .caption p { font-size: 1rem }
  .forecast { font-size: 0.8rem }
}
