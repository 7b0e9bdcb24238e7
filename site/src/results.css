.verdict { display: flex; align-items: center; gap: .6rem; font-size: 1.6rem }
.verdict :global(svg) { flex: none; width: 2rem; height: 2rem; color: #d39512 }
.lesser-verdict { font-size: 1rem }
.standings { display: grid; gap: .8rem; margin: 0; padding: 0; list-style: none }

li {
  display: grid;
  grid-template-columns: auto 1fr auto;
  align-items: center;
  gap: .4rem .6rem;
  margin: 0;
  padding-top: .7rem;
  border-top: 1px solid var(--border);
}

h3 { margin: 0 }
.place { display: grid; place-content: center; width: 1.7rem; height: 1.7rem; border-radius: 50%; background: var(--muted); font-weight: 700 }
.winner .place { background: #f6c445; color: #3a2a00 }
.total { padding-inline: .6rem; font-size: 1.4rem }

.pairs { display: grid; grid-column: 1 / -1; grid-template-columns: repeat(auto-fit, minmax(13rem, 1fr)); gap: .4rem }
.revealed { display: flex; align-items: center; gap: .5rem; padding: .35rem .7rem; border-radius: var(--radius) }
.words { flex: 1; line-height: 1.2 }
.words small { display: block }

button { height: auto; padding-block: .35rem; white-space: normal; overflow-wrap: anywhere }
