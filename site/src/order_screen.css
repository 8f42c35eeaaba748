.panels { display: grid; grid-template-columns: minmax(0, 1fr); gap: 1rem; align-items: start }
@media (min-width: 70rem) { .panels { grid-template-columns: minmax(0, 1fr) 20rem; gap: 1.5rem } }
.timeline { display: grid; margin: 0; padding: 0; list-style: none }
.timeline li { display: grid; position: relative; margin: 0 .3rem; padding: 0 0 1.1rem 1.1rem; border-left: 2px solid var(--border); overflow-wrap: anywhere }
.timeline li:last-child { padding-bottom: 0; border-color: transparent }
.timeline li::before { content: ""; position: absolute; left: -7px; width: 12px; height: 12px; border-radius: 50%; background: var(--primary) }
.timeline strong { margin-top: -.35rem }
