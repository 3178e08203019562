dl { display: flex; flex-wrap: wrap; gap: .25rem 2rem; margin: .5rem 0 0 }
dt { font-size: .875rem; color: var(--muted-foreground) }
dd { margin: 0; font-weight: 600; overflow-wrap: anywhere }
