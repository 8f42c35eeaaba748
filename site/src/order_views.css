.order-link { display: flex; align-items: center; gap: .4rem; padding: .6rem .5rem .6rem .8rem; border-radius: var(--radius); background: var(--muted); color: inherit; text-decoration: none }
.order-link:hover { background: var(--accent) }
.state { margin-inline-start: auto }
.times { font-size: 1.2rem }
.amount { min-width: 5rem; text-align: end; color: var(--muted-foreground) }
.shortage {
  --tone: #d08a00;
  display: flex; flex-wrap: wrap; align-items: center; gap: .5rem 1rem; padding: .75rem 1rem;
  border: 1px solid color-mix(in oklab, var(--tone) 45%, var(--card)); border-radius: var(--radius);
  background: color-mix(in oklab, var(--tone) 10%, var(--card));
}
.shortage.short { --tone: var(--destructive) }
.shortage p { display: grid; flex: 1 1 18rem; max-width: none; margin: 0 }
.shortage :global(button) { background: var(--card); box-shadow: 0 0 0 1px var(--border) }
