.columns { align-items: start }

.code {
  padding: .4rem 1.2rem;
  border: 2px dashed var(--primary);
  border-radius: var(--radius);
  font: 700 min(1.9rem, 6vw) ui-monospace, monospace;
  letter-spacing: .08em;
  user-select: all;
}

.guests { margin: 0; padding: 0; list-style: none }
.guests li { display: flex; align-items: center; gap: .6rem; margin: 0; padding-block: .5rem }
.guests li + li { border-top: 1px solid var(--border) }
.guest { flex: 1; overflow-wrap: anywhere }
