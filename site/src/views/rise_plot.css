figure { margin: 0; padding-top: 0.9rem; border-top: 1px solid var(--border) }
figcaption { margin: 0 0 0.5rem; color: inherit; font-size: inherit }

.plot { position: relative; height: 3.1rem; overflow: hidden; border-radius: 0.4rem; background: var(--success-soft) }
.plot span { position: absolute; transition: left 0.4s, right 0.4s }

.mark { inset-block: 0; padding: 1.9rem 0.3rem 0; color: var(--muted-foreground); font-size: 0.7rem; white-space: nowrap }
.zero { border-right: 1px dotted }
.limit { right: 0; border-left: 2px solid; background: var(--destructive-soft); color: var(--destructive) }

.interval { top: 0.9rem; height: 0.4rem; border-radius: 2px; background: var(--method) }
.estimate { top: 0.65rem; width: 0.9rem; height: 0.9rem; translate: -50%; border: 3px solid var(--method); border-radius: 50%; background: var(--card) }
