.park { display: block; width: 100%; background: var(--grass) }
.path { fill: var(--path) }
.walker { stroke: #3a2a20; stroke-width: 1.2; stroke-linejoin: round }

.leash { fill: none; stroke: var(--leash); stroke-width: 6; stroke-linecap: round; transition: stroke .2s }
.leash.faded { stroke: color-mix(in srgb, var(--leash) 22%, var(--path)) }

/* Only the middle half of a band is drawn, so that it doesn't cut into the next rows. */
.band { fill: none; stroke: var(--path); stroke-width: 12; stroke-dasharray: 0 1 2 1 }

text { fill: var(--foreground); font-size: 14px; font-weight: 600; text-anchor: middle }
.row-number { font-weight: 400 }
g.faded { opacity: .35 }

@media (prefers-reduced-motion: no-preference) {
  .slides { transition: translate .6s ease-in-out }
  .bobs { animation: bob .5s ease-in-out infinite alternate }
}

@keyframes bob { to { translate: 0 2px } }
