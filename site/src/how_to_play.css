ol { display: grid; gap: .7rem; margin: 0; padding-inline-start: 1.4rem; list-style: decimal }
li { margin: 0; white-space: normal }
li::marker { color: var(--primary-text); font-weight: 700 }
b { display: block }
