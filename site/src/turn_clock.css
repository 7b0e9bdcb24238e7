/* Its height stays the same when the time runs out, so that no button moves under a finger. */
.clock { display: flex; align-items: center; gap: .6rem; min-height: 3rem; padding-inline: .8rem .5rem; border-radius: var(--radius); background: var(--muted) }
.clock.overdue { background: light-dark(#fdeec2, #453410) }
p { flex: 1; margin: 0; line-height: 1.25 }
button { background: var(--card) }
