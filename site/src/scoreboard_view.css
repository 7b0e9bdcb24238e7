.match-verdict { display: flex; align-items: center; gap: .6rem; font-size: 1.8rem }
.match-verdict :global(svg) { flex: none; width: 2.2rem; height: 2.2rem; color: #d39512 }
small { display: block }
.walk-links [aria-current] { color: inherit; font-weight: 700; text-decoration: none }

/* The mark is set apart from the name, since someone else's may end in "(you)". */
.scoreboard :global(.you) { color: var(--primary-text); font-weight: bolder; white-space: nowrap }

/* Nine columns have to fit a phone side by side, or the scores couldn't be compared. */
.scoreboard :global(:is(th, td)) { min-width: 0; padding-inline: .15rem; white-space: normal }
.scoreboard :global(th) { font-size: .7rem }
.scoreboard :global(:is(th, td):nth-child(2)) { padding-inline-start: .4rem; overflow-wrap: anywhere }
.scoreboard .walk-heading { min-width: 1.35rem; text-align: end }
.badge { padding-inline: .3rem }
