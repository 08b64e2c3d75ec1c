.planning:not([hidden]) { display: flex; flex-wrap: wrap; gap: 1rem; align-items: start }
.opening { margin-bottom: 100000px }
