h2 { margin: 0; font-size: 1.2rem }
h3 { margin: 0; font-size: 1.05rem }
small, .nothing-yet { color: var(--pencil); font: 0.85rem var(--font-sans) }
.nothing-yet { margin: 0.25rem 0 0 }

article { margin-top: 0.6rem; padding-top: 0.4rem; border-top: 1px solid var(--paper-edge) }
header { display: flex; align-items: center; justify-content: space-between; margin-bottom: 0.3rem }

ol, ul { margin: 0; padding: 0; list-style: none }
ol { display: grid; grid-template-columns: repeat(auto-fill, minmax(min(11.5rem, 45%), 1fr)); gap: 0.5rem 1.1rem }

.link-in-chain {
  position: relative;
  display: grid;
  grid-template-columns: 2.4rem 1fr;
  align-content: start;
  align-items: center;
  gap: 0.25rem 0.3rem;
  margin: 0;
  padding: 0.4rem 0.45rem;
  border: 1px solid var(--paper-edge);
  border-radius: 8px;
  background: white;
  font-size: 0.8rem;
}

.link-in-chain:not(:last-child)::after {
  content: "→" / "";
  position: absolute;
  top: 0.9rem;
  left: 100%;
  width: 1.2rem;
  color: var(--pencil);
  text-align: center;
}

.which { display: grid; margin: 0; line-height: 1.25 }
.which small { font-size: 0.75rem }

ul { grid-column: 1 / -1 }
ul li { margin: 2px 0; padding-left: 0.35rem; border-left: 4px solid var(--crab, #0000); line-height: 1.3 }
.taker { background: #fff1c2; font-weight: 700 }
.tide { color: var(--pencil); font-style: italic }
