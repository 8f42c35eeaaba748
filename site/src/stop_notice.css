.stop-notice {
  display: flex; flex-wrap: wrap; align-items: center; gap: .5rem;
  padding: .65rem .8rem; border-radius: var(--radius);
  background: color-mix(in oklab, var(--destructive) 10%, var(--card));
}
p { display: grid; flex: 1 1 9rem; max-width: none; margin: 0; overflow-wrap: anywhere }
button { background: var(--card); box-shadow: 0 0 0 1px var(--border) }
