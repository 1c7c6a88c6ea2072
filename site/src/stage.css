.stage { container-type: inline-size; overflow: hidden; outline: none; border-radius: 14px; background: var(--paper); box-shadow: 0 6px 18px #0003 }

/* Each layout below says how tall the caption's row is, so that the controls don't jump as a chain
   plays, and how much to leave spare for a caption that's longer still. The row's height and the
   room for it under the pool both come from those. They aren't set on the stage, since a container
   query can't style its own container. */
.pool-frame, .caption { --caption-height: 3rem; --caption-spare: 1.5rem }

/* A short window has a smaller pool, which leaves that room. Scrolling to the pool brings it into
   view too. The picture is 1.6 times as wide as it's tall. */
.pool-frame {
  --caption-room: calc(var(--caption-height) + var(--caption-spare));
  scroll-margin-block: 0.25rem var(--caption-room);
  background: var(--sea);
}

.pool-frame > :global(svg) { max-width: calc((100svh - 0.25rem - var(--caption-room)) * 1.6); margin-inline: auto }

.caption {
  display: flex;
  align-items: center;
  gap: 0.75rem;
  min-height: var(--caption-height);
  padding: 0.1rem 1rem;
  border-bottom: 1px solid var(--paper-edge);
}

.caption p { flex: 1; margin: 0; font: 1.1rem/1.2 var(--font-heading) }

/* The buttons have one width, so that none moves when Pause becomes Play. */
.controls { display: flex; align-items: center; justify-content: end; gap: 0.35rem }
.controls button { flex: none; width: 3.5rem; padding-inline: 0 }
.tally { margin-inline-end: auto; padding-inline-end: 0.3rem; color: var(--primary-text); font-weight: 700; white-space: nowrap }

/* The layouts get narrower from here on, and each keeps what those before it changed. */

/* In a small window, the caption takes more lines beside the buttons. */
@media (max-width: 40rem) {
  .pool-frame, .caption { --caption-height: 4.4rem; --caption-spare: 0.1rem }
  .caption { padding-inline: 0.7rem }
  .caption p { font-size: 1rem }
}

/* An upright phone has no room for the buttons beside the caption, so they go under it. */
@media (max-width: 34rem) {
  .pool-frame, .caption { --caption-height: 5.25rem; --caption-spare: 1.25rem }
  .caption { flex-wrap: wrap; gap: 0 0.75rem }
  .controls { flex-basis: 100%; align-self: end; margin-bottom: 0.25rem }
}

/* The last two are only for larger text. With the usual 16 pixels the narrowest window, of 320, is
   20rem wide whether or not it has a scrollbar. So this asks the window, to tell that the text is
   larger, and then the buttons give up some of their width. */
@media (width < 20rem) {
  .controls, .controls button { flex-shrink: 1; min-width: 0 }
}

/* Then the count takes a line of its own, which is there before it shows, so no button moves. This
   asks the stage, since a scrollbar takes room from the row and not from the window's width. The
   limit is just under the narrowest stage that the usual text can have: 320 pixels, less 16 of the
   page's padding and 17 of a scrollbar, is 17.94rem. */
@container (width < 17.9rem) {
  .pool-frame, .caption { --caption-height: 9rem; --caption-spare: 0.25rem }
  .caption { align-content: space-between }
  .controls { display: grid; grid-template: 1.4rem auto / repeat(3, minmax(0, 3.5rem)); row-gap: 0 }
  .controls button { grid-row: 2; width: auto }
  .tally { grid-column: 1 / -1 }
}
