.open-walks { display: grid; grid-template-columns: repeat(auto-fill, minmax(min(18rem, 100%), 1fr)); gap: 1rem }
.open-walk { --gap: .4rem; color: inherit; text-decoration: none }
.open-walk:hover { border-color: var(--primary) }
.columns { align-items: start }
input[name=code] { text-transform: uppercase }
.badge { max-width: 100%; height: auto; white-space: normal; overflow-wrap: anywhere }
