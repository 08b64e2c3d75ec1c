form { flex: 3 1 30rem; display: grid; grid-template-columns: minmax(0, 1fr); gap: 1.1rem; min-width: 0; max-width: none }
form, form > * { margin: 0 }

.stages { display: grid; grid-template-columns: 2fr 3fr 3fr 3fr auto; gap: 0.4rem; align-items: end }
.stages span { font-size: 0.85rem; font-weight: 500 }
.stages input { width: 100%; min-width: 0 }
.add { grid-column: 1 / -1; justify-self: start }

.pair { display: grid; grid-template-columns: repeat(auto-fit, minmax(13rem, 1fr)); gap: 1rem; align-items: start }
