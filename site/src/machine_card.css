.machine { display: flex; flex-direction: column; gap: .85rem; padding: 1rem }
.machine.stopped { border-color: var(--destructive); box-shadow: 0 0 0 1px var(--destructive) }
header { display: flex; align-items: center; gap: .7rem }
hgroup { flex: 1; min-width: 0; gap: 0; overflow-wrap: anywhere }
footer { display: flex; flex-wrap: wrap; gap: .5rem; margin-top: auto }
