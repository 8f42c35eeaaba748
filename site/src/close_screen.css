.list > li { display: grid; grid-template-columns: auto minmax(0, 1fr) auto; align-items: start; gap: .5rem }
li > :global(.kind) { grid-column: 1 / 3 }
.books { align-self: center }
.reason { grid-area: 2 / 2 / 3 / 4 }
.reason input { width: 100%; height: 2.6rem }
label { display: flex; align-items: center; gap: .5rem }
li > :global(.field-error) { grid-column: 1 / -1 }
.reason :global(.field-error) { white-space: normal }
