h1 { color: var(--primary-text); font-size: clamp(2rem, 5vw, 3rem); font-weight: 800 }
hgroup p { font-size: 1.1rem }
