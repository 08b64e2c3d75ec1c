.planning:not([hidden]) { display: flex; flex-wrap: wrap; gap: 1rem; align-items: start }

/* A reload opens Overview, which may be too short for the old scroll position, and Stet keeps pulling
   the page back until it gets there. So the page loads with more room than any section could take. */
.spare-room { margin-bottom: 100000px }
