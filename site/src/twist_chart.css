.chart { --portrait: 1.8rem; display: grid; grid-template-columns: repeat(6, minmax(0, 1fr)); gap: .3rem }
.label { display: grid; justify-items: center; font-size: .72rem; line-height: 1.1 }
.row-label { grid-column: 1 }

.count { display: grid; place-content: center; height: 100%; border-radius: .6rem; font-size: 1.15rem; font-weight: 700 }
.count:not(.entwine, .apart) { background: var(--path) }
.count.free { color: var(--muted-foreground); font-weight: 400 }
.count:is(:hover, :focus-visible) { box-shadow: 0 0 0 2px var(--input) }
.count[aria-pressed=true] { box-shadow: 0 0 0 3px var(--foreground) }
