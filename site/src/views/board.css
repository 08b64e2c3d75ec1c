.board {
  display: grid;
  grid-template-columns: auto 1fr minmax(0, 22rem);
  gap: 1.5rem 2rem;
  align-items: center;
  padding: 1.75rem 2rem;
  border: 1px solid #ffffff1a;
  border-radius: 1.1rem;
  background: linear-gradient(115deg, #081527, #0d2c52);
  color: #f2f6fb;
}

.board > * { margin: 0 }

.hold { --lamp: #ffc247 }
.widen { --lamp: #4be095 }
.retreat { --lamp: #ff7a70 }

.signal { display: grid; gap: 0.55rem; padding: 0.7rem; border-radius: 2rem; background: #02070f }
.signal span { width: 2.1rem; aspect-ratio: 1; border-radius: 50%; background: var(--lamp); opacity: 0.13; transition: 0.4s }
.signal .lit { opacity: 1; box-shadow: 0 0 1.4rem var(--lamp) }

.advice { display: grid; gap: 1rem }
h2 { margin: 0; font-size: clamp(2.2rem, 6vw, 3.8rem); line-height: 1; letter-spacing: -0.03em; color: var(--lamp, inherit) }
.advice p { margin: 0.6rem 0 0; font-size: 1.1rem; text-wrap: pretty; overflow-wrap: anywhere }

button { background: #ffffff1f; color: inherit }
button.urged { background: var(--lamp, white); color: #081527; font-weight: 600 }
button:hover { filter: brightness(1.15) }

dl { display: grid; gap: 1.1rem; margin: 0; padding-left: 2rem; border-left: 1px solid #ffffff26 }
dl div { display: block }
dt, dd { margin: 0; color: #b4c6dc; font-size: 0.875rem }
dt + dd { color: inherit; font-size: 1.35rem; font-weight: 600 }

#sightings { grid-column: 1 / -1; max-height: 12rem; overflow: auto; padding: 0.75rem 0 0; border-top: 1px solid #ffffff26; list-style: none }
#sightings li { display: flex; gap: 1rem; align-items: center; justify-content: space-between; margin: 0; padding: 0.3rem }
#sightings button { flex: none }

@media (max-width: 56rem) {
  .board { grid-template-columns: auto 1fr; gap: 1.25rem; padding: 1.25rem }
  .signal span { width: 1.4rem }
  dl { grid-column: 1 / -1; padding: 1.25rem 0 0; border-left: 0; border-top: 1px solid #ffffff26 }
}
