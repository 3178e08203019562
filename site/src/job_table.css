.job { display: flex; gap: .75rem; align-items: center; padding-block: .25rem }
.job strong { font-weight: 600 }
.job small { display: block; font-weight: 400 }

/* A booked job has no bin, and its pencil stays in line with the others. */
.buttons { display: grid; grid-template-columns: 1fr 1fr; width: fit-content; margin-inline-start: auto }
.buttons :global(button) { margin: 0 }
