.paste { width: min(46rem, 100vw - 2rem); max-width: none }
textarea { height: 17rem; field-sizing: fixed; font: 0.8rem / 1.5 ui-monospace, monospace; white-space: pre }
ul { display: grid; gap: 0.3rem; margin: 0; padding: 0; list-style: none }
li { margin: 0; white-space: normal; overflow-wrap: anywhere }
#refused { margin: 0.3rem 0 0 1rem; color: var(--muted-foreground) }
#header-help { margin: 0.6rem 0 }
