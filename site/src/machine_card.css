.machine { display: flex; flex-direction: column; gap: .65rem; padding: 1rem }
.machine.stopped { border-color: var(--destructive); box-shadow: 0 0 0 1px var(--destructive) }
header { display: flex; align-items: center; gap: .7rem; margin: 0 }
hgroup { flex: 1; min-width: 0; gap: 0; overflow-wrap: anywhere }
footer { display: flex; flex-wrap: wrap; gap: .5rem; justify-content: space-between; margin-top: auto; padding-top: .25rem }
