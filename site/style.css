@import "stet/look";

@palette { color: #2f7043; gray: warm }

:root {
  --radius: .75rem;
  --font-heading: ui-rounded, "Hiragino Maru Gothic ProN", Quicksand, "Arial Rounded MT Bold", var(--font-sans);
  --grass: light-dark(#cfe5b4, #2f5238);
  --path: light-dark(#faf1dc, #514a3e);
}

/* Whatever belongs to a dog has its class, and so knows the color of its leash. */
.dog-alfie { --leash: light-dark(#d63c32, #f4655a) }
.dog-biscuit { --leash: light-dark(#eda012, #f9c040) }
.dog-clover { --leash: light-dark(#23884d, #45b872) }
.dog-dot { --leash: light-dark(#2fa4e7, #62c1f7) }
.dog-echo { --leash: light-dark(#5f41c4, #987ef5) }
.dog-fig { --leash: light-dark(#ee7db7, #fba6d2) }

/* The two kinds of secret pair differ in their edges too, for those who can't tell the colors apart. */
.entwine { background: light-dark(#e1f2d8, #1f3a27); outline: 2px solid light-dark(#3d8b4f, #67bd7c); outline-offset: -2px }
.apart { background: light-dark(#fde8df, #472720); outline: 2px dashed light-dark(#c9502e, #f08c6c); outline-offset: -2px }

h1, h2, h3, p { overflow-wrap: anywhere }
.centered { align-items: center; justify-items: center; text-align: center }
.centered > * { align-self: center }

/* A walk has the park beside the rest. On a phone, the park goes between the other two parts. */
.board { display: grid; gap: 1rem; grid-template-columns: minmax(0, 1fr); align-items: start }
.board-park { overflow: hidden; border: 1px solid var(--border); border-radius: 1.25rem; background: var(--card) }
.prompt { display: flex; align-items: center; justify-content: space-between; gap: 1rem; min-height: 6.5rem; padding: .6rem 1.25rem; outline: 0 }
.prompt :is(h2, p) { margin: 0 }
.prompt h2 { font-size: 1.3rem }
.prompt > button { flex: none }

@media (min-width: 56rem) {
  .board { grid-template: "park top" auto "park rest" 1fr / minmax(0, 1fr) minmax(0, 1fr); column-gap: 2rem }
  .board-top { grid-area: top }
  .board-park { grid-area: park }
  .board-rest { grid-area: rest }
}

.signed-out { visibility: hidden }
.sign-in-again { width: 26rem; border: 0; background: none; box-shadow: none }
.sign-in-again[open] { display: grid; gap: 1rem }
.sign-in-again > .row { order: -1 }
.sign-in-again::backdrop { background: var(--background) }
fieldset[name=code] { display: contents }
