progress { width: 100% }
.ranking li { flex-wrap: nowrap; gap: .625rem; padding-block: .4rem }
.ranking :global(.tile) { font-size: .8rem }
.place { flex: none; min-width: 2.25rem; text-align: center; font-weight: 600 }
