.columns { align-items: start }

.code {
  padding: .4rem 1.2rem;
  border: 2px dashed var(--primary);
  border-radius: var(--radius);
  font: 700 1.9rem ui-monospace, monospace;
  letter-spacing: .08em;
  user-select: all;
}
