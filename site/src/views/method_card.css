article { display: grid; grid-row: span 4; grid-template: subgrid / minmax(0, 1fr); gap: 0.9rem }
header { display: flex; gap: 0.6rem; align-items: center }
header :global(svg) { width: 1.4rem; height: 1.4rem; color: var(--method) }
h3 { flex: 1; margin: 0; font-size: 1.05rem }
h3 small { font-weight: 400 }
article > *, p { margin: 0 }

.count strong { font-size: 1.8rem; letter-spacing: -0.02em }
.gauge { height: 0.5rem; margin: 0.3rem 0 0.6rem; overflow: hidden; border-radius: 1rem; background: var(--secondary) }
.gauge div { height: 100%; background: var(--method); transition: width 0.4s }
.outlook { white-space: pre-line }

dl { display: grid; gap: 0.25rem; grid-template-columns: 1fr; margin: 0; font-size: 0.78rem }
dl div { display: flex; flex-wrap: wrap; gap: 0 0.45rem }
dt { width: 1.8rem; color: inherit }
dd { margin: 0 }
dd:last-child { margin-left: auto }
