section { display: flex; flex-direction: column; gap: 0.35rem }
section > *, li { margin: 0 }
ol, ul { padding: 0; list-style: none }
ol { display: grid; grid-template-columns: repeat(7, 1fr); gap: 0.25rem; margin-top: 0.4rem; font-size: 0.85rem; text-align: center }
.day { position: relative; padding: 0.5rem 0; border-radius: 0.4rem; background: var(--muted) }

.day.weekend { background: none; color: var(--muted-foreground) }
section .blackout { background: light-dark(#27384d, #8496ad); color: light-dark(white, black) }
section .lead-up { background: repeating-linear-gradient(135deg, #8496ad66 0 2px, transparent 2px 6px) }
section .step { background: #4be095; color: #081527; font-weight: 700 }
.today { box-shadow: inset 0 0 0 2px var(--primary); font-weight: 700 }

.key { display: flex; flex-wrap: wrap; gap: 0.2rem 0.7rem; margin: 0.3rem 0 0.6rem; font-size: 0.8rem }
.key li { display: flex; gap: 0.3rem; align-items: center }
i { width: 0.8rem; height: 0.8rem; border-radius: 0.2rem }

p { display: flex; flex-wrap: wrap; gap: 0 0.5rem; justify-content: space-between; font-size: 0.85rem; overflow-wrap: anywhere }
