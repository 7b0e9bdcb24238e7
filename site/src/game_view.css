.turn-order { display: flex; flex-wrap: wrap; gap: .4rem; margin: 0; padding: 0; list-style: none }

.turn-order li {
  display: flex;
  align-items: center;
  margin: 0;
  padding: .15rem;
  border: 1px solid var(--border);
  border-radius: 2rem;
  background: var(--card);
}

.turn-order [aria-current] { background: var(--primary); color: var(--primary-foreground) }
.player { padding-inline: .5rem; overflow-wrap: anywhere }
