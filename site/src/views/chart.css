section { display: flex; flex-direction: column; gap: 0.3rem }
section > * { margin: 0 }

.plot { position: relative; flex: 1; min-height: 14rem; margin: 1.3rem 0 1.9rem; border-bottom: 1px solid var(--muted-foreground) }
.plot > * { position: absolute; color: var(--muted-foreground); font-size: 0.75rem; white-space: nowrap }
.plot > div { inset-block: 0 }

.night { background: light-dark(#0d2c5214, #0008) }
.gap { background: repeating-linear-gradient(135deg, #e0a01055 0 2px, transparent 2px 6px) }
.aside { background: var(--method, currentColor); opacity: 0.5 }
.plot > .aside { height: 0.4rem }
.plot > .aside.by-phone { top: 0.5rem }
.plot > .aside.by-app { top: 1rem }
.minimum { inset-inline: 0; border-bottom: 1px solid var(--success) }
.now { inset-block: -1.1rem 0; padding-right: 0.3rem; border-right: 1px solid }
.tick { top: calc(100% + 0.3rem); translate: -50% }

svg { inset: 0; width: 100%; height: 100%; overflow: hidden }
polyline { fill: none; stroke: var(--method); stroke-width: 2.5; stroke-linejoin: round; vector-effect: non-scaling-stroke }
polyline.dashed { stroke-width: 1.75; stroke-dasharray: 4 4 }

ul { display: flex; flex-wrap: wrap; gap: 0.3rem 1rem; padding: 0; font-size: 0.8rem; list-style: none }
li { display: flex; gap: 0.4rem; align-items: center; margin: 0 }
i { width: 1.1rem; height: 0.8rem }
i.aside { height: 0.4rem }
i.line { height: 0; border-top: 3px solid var(--method, currentColor) }
i.dashed { border-top: 2px dashed }
i.goal { border-top: 1px solid var(--success) }
