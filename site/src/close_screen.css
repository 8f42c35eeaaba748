li { flex-wrap: wrap; row-gap: .5rem }
.reason, li > :global(.field-error) { flex: 0 0 100% }
.reason input { width: 100% }
