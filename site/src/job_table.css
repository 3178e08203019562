.job { display: flex; gap: .75rem; align-items: center; padding-block: .25rem }
.job strong { font-weight: 600 }
.job small { display: block; font-weight: 400 }
.buttons { display: flex; justify-content: end }
.buttons :global(button) { margin: 0 }
