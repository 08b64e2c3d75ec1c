.outages { display: flex; flex-wrap: wrap; gap: 1rem; align-items: start }
.card, .card > * { margin: 0 }
li, h2 { overflow-wrap: anywhere }
li div, li small { white-space: normal }
fieldset .row { --gap: 1.25rem }

section { flex: 3 1 30rem; min-width: 0 }
ul:not(:has(li)) { display: none }

form.card { flex: 2 1 20rem; display: grid; grid-template-columns: minmax(0, 1fr); gap: 1rem; min-width: 0; max-width: none }
