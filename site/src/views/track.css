ol { display: flex; flex-wrap: wrap; gap: 0.35rem; padding: 0; list-style: none }
li { flex: 1; margin: 0; color: var(--muted-foreground); white-space: nowrap }
li::before { content: ""; display: block; height: 0.4rem; margin-bottom: 0.3rem; border-radius: 1rem; background: var(--border) }
li.behind::before { background: var(--primary) }
li[aria-current] { color: var(--foreground); font-weight: 600 }

li[aria-current]::before {
  background: repeating-linear-gradient(115deg, var(--primary) 0 6px, var(--border) 6px 10px);
}

li[aria-current]:last-child::before { background: var(--primary) }
