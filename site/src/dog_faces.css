.portrait { flex: none; width: var(--portrait, 2rem); height: var(--portrait, 2rem) }
.pair-portrait { display: inline-flex; flex: none; vertical-align: middle }
.face { stroke: #3a2a20; stroke-width: 1.2; stroke-linecap: round; stroke-linejoin: round }
.collar { fill: none; stroke: var(--leash); stroke-width: 10 }

.pack { display: flex; justify-content: center; width: 100%; padding: 1rem; border-radius: var(--radius); background: var(--grass) }
.pack .portrait { flex: 0 1 4.5rem; min-width: 0; height: auto; rotate: -6deg }
.pack .portrait:nth-child(even) { rotate: 6deg }
