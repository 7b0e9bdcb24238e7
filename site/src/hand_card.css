section { --gap: .7rem }
.goals { display: grid; grid-template-columns: 1fr 1fr; gap: .7rem }

.goal {
  --portrait: clamp(2.4rem, 5vw, 3.4rem);
  display: grid;
  grid-template-columns: 1fr auto;
  align-content: start;
  align-items: center;
  padding: .6rem .8rem;
  border-radius: var(--radius);
}

.goal :is(h3, p) { grid-column: 1 / -1; margin: 0; font-weight: 600 }
.goal h3 { font-size: .75rem; letter-spacing: .06em; text-transform: uppercase }
.worth { display: grid; grid-area: 2 / 2; justify-items: center; line-height: 1.1 }
.points { font-size: 1.6rem }
.hint { grid-column: 1 / -1; font-size: .75rem }
