.stage { container-type: inline-size; overflow: hidden; outline: none; border-radius: 14px; background: var(--paper); box-shadow: 0 6px 18px #0003 }

/* A short window has a smaller pool, which leaves room for the caption at its tallest. Scrolling to
   the pool brings that room into view too. */
.pool-frame { --caption-room: 4.5rem; scroll-margin-block: 0.25rem var(--caption-room); background: var(--sea) }
.pool-frame > :global(svg) { max-width: calc((100svh - 0.25rem - var(--caption-room)) * 1.6); margin-inline: auto }

.caption {
  display: flex;
  align-items: center;
  gap: 0.75rem;
  min-height: 3rem;
  padding: 0.1rem 1rem;
  border-bottom: 1px solid var(--paper-edge);
}

.caption p { flex: 1; margin: 0; font: 1.1rem/1.2 var(--font-heading) }

/* The buttons have one width, so that none moves when Pause becomes Play. */
.controls { display: flex; align-items: center; justify-content: end; gap: 0.35rem }
.controls button { flex: none; width: 3.5rem; padding-inline: 0 }
.tally { margin-inline-end: auto; padding-inline-end: 0.3rem; color: var(--primary-text); font-weight: 700; white-space: nowrap }

/* The height is fixed for the longest caption, so that the controls don't jump as a chain plays. */
@media (max-width: 40rem) {
  .caption { min-height: 4.4rem; padding-inline: 0.7rem }
  .caption p { font-size: 1rem }
}

/* An upright phone has no room for the buttons beside the caption, so they go under it. */
@media (max-width: 34rem) {
  .pool-frame { --caption-room: 6.5rem }
  .caption { flex-wrap: wrap; gap: 0 0.75rem; min-height: 5.25rem }
  .controls { flex-basis: 100%; align-self: end; margin-bottom: 0.25rem }
}

/* Only larger text makes a window this narrow in rems. The buttons give up some of their width. */
@media (width < 20rem) {
  .controls, .controls button { flex-shrink: 1; min-width: 0 }
}

/* Then the count takes a line of its own. There's room for it before it shows, so no button moves. */
@container (width < 17.9rem) {
  .pool-frame { --caption-room: 9.25rem }
  .caption { min-height: 9rem; align-content: space-between }
  .controls { display: grid; grid-template: 1.4rem auto / repeat(3, minmax(0, 3.5rem)); row-gap: 0 }
  .controls button { grid-row: 2; width: auto }
  .tally { grid-column: 1 / -1 }
}
