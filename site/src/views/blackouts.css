section { flex: 2 1 20rem; min-width: 0 }
section, section > * { margin: 0 }
li { overflow-wrap: anywhere }
ul:not(:has(li)) { display: none }

form { display: grid; grid-template-columns: repeat(2, minmax(0, 1fr)); gap: 0.75rem; padding-block: 1rem; border-block: 1px solid var(--border) }
form > * { margin: 0 }
form input { min-width: 0 }
.whole { grid-column: 1 / -1 }
