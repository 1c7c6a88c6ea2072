.forecast { display: grid; line-height: 1.25 }
b { color: var(--primary-text) }
small, .verdict { color: var(--pencil) }
p { margin: 0 }

.of-drop { max-width: 50%; text-align: right }

/* A pair's has room for a chain that wraps, and keeps it while one plays, so nothing jumps. */
.of-pair { align-content: center; min-height: 4.6rem; padding: 0 1rem 0.3rem; font-size: 0.85rem }

@media (max-width: 40rem) {
  .of-drop { font-size: 0.8rem }
  .of-pair { padding-inline: 0.7rem }
}
