.kind { display: inline-flex; flex: 1; align-items: center; gap: .75rem; white-space: nowrap; vertical-align: middle }
.kind > span { display: grid; line-height: 1.25 }
.kind strong { font-weight: 600 }
.kind small { color: var(--muted-foreground) }
.kind svg { flex: none; width: 3.75rem; height: 1.9rem }
text { fill: white; font-size: 11px; font-weight: 700; text-anchor: middle }
.stepper { display: inline-flex; gap: .3rem }
.stepper button { width: 2.6rem; height: 2.6rem }
.total { display: flex; justify-content: space-between; align-items: baseline; max-width: none; margin: 0; padding-top: .75rem; border-top: 2px solid var(--foreground); font-weight: 600 }
.total output { font-size: 1.5rem }
