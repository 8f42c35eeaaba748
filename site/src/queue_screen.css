.queue { display: grid; gap: .75rem }
.entry { display: flex; flex-wrap: wrap; align-items: center; gap: .5rem 1rem; padding: 1rem; color: inherit; text-decoration: none }
.entry:hover { background: var(--muted) }
.entry.stopped { border-color: var(--destructive) }
.about { display: grid; flex: 1 1 14rem; gap: .15rem; overflow-wrap: anywhere }
.outlook { display: grid; justify-items: end; margin-inline-start: auto }
.outlook strong { font-size: 1.2rem }
.about p { margin: 0 }
