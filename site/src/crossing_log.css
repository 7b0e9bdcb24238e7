.log { --portrait: 1.5rem; display: grid; gap: .35rem; margin: 0; padding: 0; list-style: none }
li { display: flex; flex-wrap: wrap; align-items: center; min-width: 0; margin: 0; white-space: nowrap }
.number { flex: none; width: 1.8rem; text-align: start }
.knot { margin-inline: .5rem auto; padding-inline-end: .5rem }
.maker { margin-inline-start: auto; text-align: end; white-space: normal; overflow-wrap: anywhere }
