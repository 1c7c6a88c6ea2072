.planner { display: grid; grid-template-columns: minmax(0, 1fr) }
.planner :global([role="tablist"]) { gap: 0; margin: 0; padding: 0 }
.planner :global([role="tab"]) { display: flex; flex: 1; align-items: center; justify-content: center; gap: 0.4rem; min-width: 0; height: auto; min-height: 2.75rem; padding: 0.2rem }
.planner :global([role="tab"][aria-selected="true"]) { background: var(--foam) }
.planner :global([role="tab"] svg) { flex: none; width: 2.4rem; height: auto }
.planner :global([role="tabpanel"]) { grid-column: 1 / -1; margin: 0; padding: 0 }

.planned { display: grid; line-height: 1.2; text-align: left; white-space: nowrap }
small { color: var(--pencil) }

/* In a wide stage the forecast goes beside the tabs, so that the pool needn't shrink to keep it in view. */
@container (min-width: 50rem) {
  .planner { grid-template-columns: 22rem minmax(0, 1fr) }
  .planner > :global(.forecast) { grid-area: 1 / 2; padding-bottom: 0; border-bottom: 1px solid var(--paper-edge) }
}

@media (max-width: 40rem) {
  .planned { font-size: 0.8rem }
  .planner :global([role="tab"] svg) { width: 2rem }
}
