.methods { display: grid; grid-template-columns: repeat(auto-fit, minmax(min(17rem, 100%), 1fr)); gap: 1rem }

.time { display: flex; flex-wrap: wrap; gap: 1rem }
.time > :global(:first-child) { flex: 3 1 36rem; min-width: 0 }
.time > :global(:last-child) { flex: 1 1 19.5rem; min-width: 0 }
