.stage { overflow: hidden; outline: none; border-radius: 14px; background: var(--paper); box-shadow: 0 6px 18px #0003 }

.caption {
  display: flex;
  align-items: center;
  gap: 0.75rem;
  min-height: 3rem;
  padding: 0.3rem 1rem;
  border-bottom: 1px solid var(--paper-edge);
}

.caption p { flex: 1; margin: 0; font: 1.1rem/1.25 var(--font-heading) }

.forecast { display: grid; max-width: 50%; color: var(--primary-text); line-height: 1.25; text-align: right }
.forecast small { color: var(--pencil) }
