.figures :global(tr:has(.total-row)) { --row-background: var(--muted); font-weight: 650 }

/* On a phone each row is a card. Three figures to a line keep a dozen machines to a few screens. */
@media screen and (max-width: 40rem) {
  .figures :global(tbody tr:has(td)) { display: grid; grid-template-columns: repeat(3, 1fr); gap: .4rem .5rem }
  .figures :global(tbody tr > :first-child) { grid-column: 1 / -1 }
  .figures :global(tbody tr > :not(:first-child)) { display: block; padding: 0; text-indent: 0 }
  .figures :global(tbody tr > :not(:first-child)::before) { display: block; position: static; float: none; width: auto; margin: 0 }
  .figures :global(tbody tr::before), .figures :global(tbody tr::after) { display: none }
}
