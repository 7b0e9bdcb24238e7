.mine { background: var(--primary); color: var(--primary-foreground) }
.mine :is(h2, small) { color: inherit }
.mine button { min-height: 2.75rem; background: var(--card); color: var(--foreground); font-weight: 600 }

/* The padding puts each column over a gap between two of the lanes in park.stet. */
.choices {
  display: grid;
  grid: repeat(2, auto) / auto-flow minmax(0, 1fr);
  padding: .6rem calc(100% / 6) 0;
  background: linear-gradient(90deg, var(--grass) calc(100% / 12), var(--path) 0 calc(1100% / 12), var(--grass) 0);
}

.choices button {
  display: grid;
  justify-items: center;
  gap: 0;
  width: auto;
  margin: 2px;
  padding: .25rem 0 .1rem;
  border: 1px solid var(--input);
  border-radius: .6rem;
  background: var(--card);
  font-size: .75rem;
  line-height: 1.2;
}

.choices button:enabled:hover { border-color: var(--primary); box-shadow: 0 0 0 1px var(--primary) }
.choices button:enabled[aria-pressed=true] { border-color: var(--primary); box-shadow: 0 0 0 2px var(--primary); font-weight: 700 }
.choices button:disabled { opacity: .45 }
.choices button.undoing { border-style: dashed; text-decoration: line-through }

svg { width: 2rem; height: 1.25rem }
path { fill: none; stroke: var(--leash); stroke-width: 3.5; stroke-linecap: round }
.band { stroke: var(--card); stroke-width: 10 }
